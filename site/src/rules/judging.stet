// Decides which of a question's answers is right. Answers are numbered from 0.
import ./cards { hand_size }
import ./measures { Contest, Group, Measure }

pub type Sides = Int where 2 <= it <= 4

// The numbers at which each band but the first begins. [2, 4] makes the bands "1 or fewer", "2 or
// 3" and "4 or more".
pub type Cuts = List<Int> where 1 <= it.size <= 4 and every i in 1..it.size { it[i - 1] < it[i] }

pub type Rule =
  // There's an answer for each side, and then one for a tie.
  | contest(contest: Contest, sides: Sides)
  // There's an answer for each band.
  | measure(measure: Measure, cuts: Cuts)

pub fn Rule.answer_count(self) -> Size {
  match self {
    :contest(_, sides) => sides + 1
    :measure(_, cuts) => cuts.size + 1
  }
}

// What each answer says about a whole hand, without regard to the other answers.
pub spec fn is_right(rule: Rule, row: [Group], answer: Int) -> Bool {
  if row.size != hand_size or not 0 <= answer < rule.answer_count() { return false }
  match rule {
    :contest(contest, sides) if answer < sides => every other in 0..sides {
      other == answer or contest.score(row, other) < contest.score(row, answer)
    }
    :contest(contest, sides) => any first in 0..sides {
      (every other in 0..sides { contest.score(row, other) <= contest.score(row, first) })
        and any second in 0..sides {
          second != first and contest.score(row, second) == contest.score(row, first)
        }
    }
    :measure(measure, cuts) => (answer == 0 or cuts[answer - 1] <= measure.of(row))
      and (answer == cuts.size or measure.of(row) < cuts[answer])
  }
}

pub fn Rule.judge(self, row: [Group]) -> Int {
  require row.size == hand_size

  // Exactly one of the answers is right, and this is it.
  claim 0 <= result < @answer_count()
  claim every answer in 0..@answer_count() { is_right(self, row, answer) == (answer == result) }

  match self {
    :contest(contest, sides) => sole_leader(contest, sides, row) else sides
    :measure(measure, cuts) => band(cuts, measure.of(row))
  }
}

fn sole_leader(contest: Contest, sides: Sides, row: [Group]) -> Int? {
  var leader = 0, best = contest.score(row, 0), is_tied = false
  for side in 1..sides {
    score = contest.score(row, side)
    if score == best { is_tied = true }
    if score > best { (leader, best, is_tied) = (side, score, false) }
  }

  if is_tied { none } else { leader }
}

fn band(cuts: Cuts, number: Int) -> Int { cuts.find_where(cut => number < cut) else cuts.size }

// True if the same cards have the same answer in whatever order they lie.
pub table ignores_order(rule: Rule) -> Bool {
  :contest(:most | :fewest, _)         => true
  :measure(:count | :biggest_group, _) => true
  else                                 => false
}
