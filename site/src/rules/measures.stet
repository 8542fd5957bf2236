// The numbers that a question can ask about a row of cards. A question first sorts the cards into
// groups, such as red and black, so a row here has just the number of each card's group.
import ./cards { hand_size }

// No question sorts the cards into more groups than there are suits.
pub const group_count = 4

pub type Group = Int where 0 <= it < group_count

// The place given to something that doesn't happen, which is later than any card of a hand.
pub const too_late = hand_size + 1

pub type Measure =
  // How many cards are in the first group.
  | count
  // How many cards are in whichever group has most.
  | biggest_group
  // The most cards of one group that lie side by side.
  | longest_run
  // How many cards are in a different group from the card before.
  | changes
  // The place, counted from 1, of the card that brings the first group up to this many.
  | place_of(Int)

pub fn Measure.of(self, row: [Group]) -> Int {
  match self {
    :count => group_size(row, 0)
    :biggest_group => biggest_group(row)
    :longest_run => longest_run(row)
    :changes => changes(row)
    :place_of(wanted) => place_of(row, wanted)
  }
}

// What the groups compete at.
pub type Contest = most | fewest | first_run(length: Int)

// A higher score is better, whatever the contest.
pub fn Contest.score(self, row: [Group], group: Int) -> Int {
  match self {
    :most => group_size(row, group)
    :fewest => -group_size(row, group)
    :first_run(length) => -end_of_first_run(row, group, length)
  }
}

pub fn group_size(row: [Group], group: Int) -> Size { row.count(other => other == group) }

fn biggest_group(row: [Group]) -> Int {
  claim every group in row { group_size(row, group) <= result }
  claim result == 0 or any group in row { group_size(row, group) == result }

  var biggest = 0
  for group in row { biggest = max(biggest, group_size(row, group)) }
  biggest
}

fn longest_run(row: [Group]) -> Int {
  var longest = 0, start = 0
  for at, group in row {
    if group != row[start] { start = at }
    longest = max(longest, at + 1 - start)
  }

  longest
}

fn changes(row: [Group]) -> Int {
  var total = 0
  for at in 1..row.size {
    if row[at] != row[at - 1] { total += 1 }
  }

  total
}

fn place_of(row: [Group], wanted: Int) -> Int {
  for place in 1..=row.size {
    if group_size(row[..place], 0) == wanted { return place }
  }

  too_late
}

fn end_of_first_run(row: [Group], group: Int, length: Int) -> Size {
  var run = 0
  for at, other in row {
    run = if other == group { run + 1 } else { 0 }
    if run == length { return at + 1 }
  }

  too_late
}
