// Counts the ways that the rest of a hand can fall, and which answer each one makes right.
import ./cards { hand_size }
import ./judging { Rule, ignores_order, is_right }
import ./measures { Group, group_count, group_size }

part proofs/counting
part proofs/totals

// What "an exact count" means. This tries each unseen card in the next place, until the hand is
// full. From a fresh deck that's 57 million billion deals, so the page has to be cleverer.
pub spec fn winning_deals(rule: Rule, row: [Group], unseen: [Group], answer: Int) -> Int {
  decreases (unseen.size, unseen.size + 1)
  claim result >= 0

  if row.size >= hand_size {
    return if is_right(rule, row, answer) { 1 } else { 0 }
  }

  deals_from(rule, row, unseen, answer, unseen.size)
}

// The winning deals in which the next card is one of the first `end` unseen cards.
spec fn deals_from(rule: Rule, row: [Group], unseen: [Group], answer: Int, end: Int) -> Int {
  decreases (unseen.size, max(end, 0))
  claim result >= 0

  if not 0 < end <= unseen.size { return 0 }
  next = end - 1
  winning_deals(rule, row + [unseen[next]], unseen.without(next), answer)
    + deals_from(rule, row, unseen, answer, next)
}

// The ways to fill `places` places from `cards` cards, such as 52 × 51 × 50 for three places.
pub spec fn possible_deals(cards: Int, places: Int) -> Int {
  decreases max(places, 0)
  claim if places <= cards { result > 0 }

  if places <= 0 { 1 } else { cards * possible_deals(cards - 1, places - 1) }
}

// For each answer, the number of deals that make it right. `row` has the groups of the cards that
// are face up, and `unseen` has those of all the cards that the others might be.
pub fn count_deals(rule: Rule, row: [Group], unseen: [Group]) -> List<Int> {
  require row.size <= hand_size
  claim result.size == rule.answer_count()
  claim every answer, deals in result { deals == winning_deals(rule, row, unseen, answer) }

  // The answers share out all of the possible deals.
  claim every deals in result { deals >= 0 }
  claim result.sum() == possible_deals(unseen.size, hand_size - row.size)

  supply = List.filled_by(group_count, group => group_size(row, group) + group_size(unseen, group))
  prove every answer in 0..rule.answer_count() {
    winning_deals(rule, row, unseen, answer) == by_group(rule, supply, row, answer)
  } by {
    grouping_is_exact(rule, supply, row, unseen, answer)
  }

  var known = Map<List<Group>, List<Int>>()
  counts = count_by_group(rule, supply, row, edit known)
  proof counts_add_up(rule, row, unseen, counts)
  counts
}

pub proof fn unseen_order_is_ignored(
  rule: Rule,
  row: [Group],
  a: [Group],
  b: [Group],
  answer: Int,
) {
  require is_permutation(a, b)
  claim winning_deals(rule, row, a, answer) == winning_deals(rule, row, b, answer)

  supply = range_list(0, group_count).map(group => row.count_of(group) + a.count_of(group))
  grouping_is_exact(rule, supply, row, a, answer)
  grouping_is_exact(rule, supply, row, b, answer)
}

// Cards of one group are alike to the rule, so this tries one of them and multiplies. `supply` has
// the size of each group before any card was turned, and `known` has the rows counted so far.
fn count_by_group(
  rule: Rule,
  supply: [Int],
  row: [Group],
  edit known: Map<List<Group>, List<Int>>,
) -> List<Int> {
  proved require supply.size == group_count and row.size <= hand_size
  proved require every key, counts in known { are_counts(rule, supply, key, counts) }
  claim every key, counts in known { are_counts(rule, supply, key, counts) }
  claim are_counts(rule, supply, row, result)

  if known.get(row) is some(deals) { return deals }
  var deals = List.filled(rule.answer_count(), 0)
  if row.size == hand_size {
    deals[rule.judge(row)] = 1
    return deals
  }

  for group in 0..group_count {
    invariant every key, counts in known { are_counts(rule, supply, key, counts) }
    invariant every answer, count in deals {
      count == by_first_groups(rule, supply, row, answer, group)
    }

    choices = supply[group] - group_size(row, group)
    if choices == 0 { continue }
    longer = extended(rule, row, group)
    prove every answer in 0..deals.size {
      by_group(rule, supply, longer, answer) == by_group(rule, supply, row + [group], answer)
    } by {
      if ignores_order(rule) {
        order_is_ignored(rule, supply, longer, row + [group], answer)
      }
    }

    add_multiple(edit deals, choices, count_by_group(rule, supply, longer, edit known))
  }

  known[row] = deals
  deals
}

// Where order doesn't matter the row is kept sorted, so that its orders are all counted as one.
fn extended(rule: Rule, row: [Group], group: Group) -> List<Group> {
  claim is_permutation(result, row + [group])
  claim ignores_order(rule) or result == row + [group]

  var longer = row + [group]
  if ignores_order(rule) { longer.sort() }
  longer
}

fn add_multiple(edit totals: List<Int>, times: Int, counts: [Int]) {
  require counts.size == totals.size
  claim totals.size == counts.size
  claim every at, total in totals { total == (old totals)[at] + times * counts[at] }

  for at, count in counts { totals[at] += times * count }
}
