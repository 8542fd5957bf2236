// The numbers that a question can ask about a row of cards. A question first sorts the cards into
// groups, such as red and black, so a row here has just the number of each card's group.
import ./cards { hand_size }

// No question sorts the cards into more groups than there are suits.
pub const group_count = 4

pub type Group = Int where 0 <= it < group_count

// The place given to something that doesn't happen, which is later than any card of a hand.
pub const too_late = hand_size + 1

pub type Measure =
  // How many cards are in the first group.
  | count
  // How many cards are in whichever group has most.
  | biggest_group
  // The most cards of one group that lie side by side.
  | longest_run
  // How many cards are in a different group from the card before.
  | changes
  // The place, counted from 1, of the card that brings the first group up to this many.
  | place_of(Int)

pub fn Measure.of(self, row: [Group]) -> Int {
  match self {
    :count => group_size(row, 0)
    :biggest_group => biggest_group(row)
    :longest_run => longest_run(row)
    :changes => changes(row)
    :place_of(wanted) => place_of(row, wanted)
  }
}

// What the groups compete at.
pub type Contest = most | fewest | first_run(length: Int)

// A higher score is better, whatever the contest.
pub fn Contest.score(self, row: [Group], group: Int) -> Int {
  match self {
    :most => group_size(row, group)
    :fewest => -group_size(row, group)
    :first_run(length) => -end_of_first_run(row, group, length)
  }
}

pub fn group_size(row: [Group], group: Int) -> Size { row.count(other => other == group) }

fn biggest_group(row: [Group]) -> Int {
  claim every group in row { group_size(row, group) <= result }
  claim result == 0 or any group in row { group_size(row, group) == result }

  var biggest = 0
  for group in row { biggest = max(biggest, group_size(row, group)) }
  biggest
}

// True if the row has cards from `start` up to `end`, and they're all in this group.
pub spec fn is_run(row: [Group], group: Int, start: Int, end: Int) -> Bool {
  0 <= start < end <= row.size and every at in start..end { row[at] == group }
}

fn longest_run(row: [Group]) -> Int {
  // There's a run of this length, and none that's longer.
  claim if row.is_empty() {
    result == 0
  } else {
    any start in 0..row.size { is_run(row, row[start], start, start + result) }
  }

  claim every start in 0..row.size {
    every end in start..=row.size {
      if is_run(row, row[start], start, end) { end - start <= result }
    }
  }

  var longest = 0, start = 0
  spec var longest_start = 0
  for at, group in row {
    // The latest run begins at `start`, and the longest at `longest_start`.
    invariant if at == 0 {
      longest == 0 and start == 0
    } else {
      0 <= start < at
        and is_run(row, row[start], start, at)
        and at - start <= longest
        and (start == 0 or row[start - 1] != row[start])
        and 0 <= longest_start < at
        and is_run(row, row[longest_start], longest_start, longest_start + longest)
    }

    // No run so far is longer.
    invariant every from in 0..at {
      every end in from..=at {
        if is_run(row, row[from], from, end) { end - from <= longest }
      }
    }

    if group != row[start] { start = at }
    spec longest_start = if at + 1 - start > longest { start } else { longest_start }
    longest = max(longest, at + 1 - start)
  }

  longest
}

fn changes(row: [Group]) -> Int {
  claim result == range_list(1, row.size).count(at => row[at] != row[at - 1])

  var total = 0
  for at in 1..row.size {
    if row[at] != row[at - 1] { total += 1 }
  }

  total
}

fn place_of(row: [Group], wanted: Int) -> Int {
  // It has happened by a card just when the cards up to there have enough.
  claim if wanted > 0 and row.size <= hand_size {
    1 <= result <= too_late and every place in 0..=row.size {
      (result <= place) == (group_size(row[..place], 0) >= wanted)
    }
  }

  for place in 1..=row.size {
    if group_size(row[..place], 0) == wanted { return place }
  }

  too_late
}

fn end_of_first_run(row: [Group], group: Int, length: Int) -> Size {
  // A run of that length ends here, and none ends earlier.
  claim if length > 0 and row.size <= hand_size {
    (result == too_late or is_run(row, group, result - length, result))
      and every end in 0..result { not is_run(row, group, end - length, end) }
  }

  var run = 0
  for at, other in row {
    invariant 0 <= run <= at and (run == at or row[at - run - 1] != group)
    invariant run == 0 or is_run(row, group, at - run, at)

    // No run of that length has ended yet.
    invariant every end in 0..=at { not is_run(row, group, end - length, end) }

    run = if other == group { run + 1 } else { 0 }
    if run == length { return at + 1 }
  }

  too_late
}
