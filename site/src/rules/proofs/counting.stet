// Shows that neither of the counter's shortcuts changes a count.
part of counting

// The count as the page works it out, but without sorting rows or remembering them.
spec fn by_group(rule: Rule, supply: [Int], row: [Group], answer: Int) -> Int {
  decreases (max(hand_size - row.size, 0), group_count + 1)

  if row.size >= hand_size {
    return if is_right(rule, row, answer) { 1 } else { 0 }
  }

  by_first_groups(rule, supply, row, answer, group_count)
}

// The part of that count in which the next card's group is below `groups`.
spec fn by_first_groups(rule: Rule, supply: [Int], row: [Group], answer: Int, groups: Int) -> Int {
  decreases (max(hand_size - row.size, 0), max(groups, 0))

  if row.size >= hand_size or not 0 < groups <= min(supply.size, group_count) { return 0 }
  group = groups - 1
  by_first_groups(rule, supply, row, answer, group)
    + (supply[group] - row.count_of(group)) * by_group(rule, supply, row + [group], answer)
}

spec fn are_counts(rule: Rule, supply: [Int], row: [Group], counts: [Int]) -> Bool {
  counts.size == rule.answer_count()
    and every answer, count in counts { count == by_group(rule, supply, row, answer) }
}

proof fn order_is_ignored(rule: Rule, supply: [Int], a: [Group], b: [Group], answer: Int) {
  require ignores_order(rule), is_permutation(a, b), supply.size == group_count
  decreases max(hand_size - a.size, 0)
  claim by_group(rule, supply, a, answer) == by_group(rule, supply, b, answer)

  prove a.size == b.size

  if a.size < hand_size {
    prove every group in 0..group_count {
      by_group(rule, supply, a + [group], answer) == by_group(rule, supply, b + [group], answer)
    } by {
      order_is_ignored(rule, supply, a + [group], b + [group], answer)
    }

    prove every groups in 0..=group_count {
      by_first_groups(rule, supply, a, answer, groups)
        == by_first_groups(rule, supply, b, answer, groups)
    }
  } else {
    prove is_right(rule, a, answer) == is_right(rule, b, answer)
  }
}

proof fn grouping_is_exact(rule: Rule, supply: [Int], row: [Group], unseen: [Group], answer: Int) {
  require supply.size == group_count
  require every group, size in supply { size == row.count_of(group) + unseen.count_of(group) }
  decreases max(hand_size - row.size, 0)
  claim winning_deals(rule, row, unseen, answer) == by_group(rule, supply, row, answer)

  if row.size < hand_size {
    worth = range_list(0, group_count).map(group => by_group(rule, supply, row + [group], answer))
    prove every at in 0..unseen.size {
      winning_deals(rule, row + [unseen[at]], unseen.without(at), answer) == worth[unseen[at]]
    } by {
      grouping_is_exact(rule, supply, row + [unseen[at]], unseen.without(at), answer)
    }

    sum_by_group(rule, row, unseen, answer, worth, unseen.size)
    prove by_group(rule, supply, row, answer) == weighted(unseen, worth) by {
      unfold by_first_groups(rule, supply, row, answer, group_count) 5
    }
  }
}

spec fn weighted(groups: [Group], worth: [Int]) -> Int {
  require worth.size == group_count

  groups.count_of(0) * worth[0]
    + groups.count_of(1) * worth[1]
    + groups.count_of(2) * worth[2]
    + groups.count_of(3) * worth[3]
}

// Adding up the first `end` cards one by one is the same as multiplying for each group.
proof fn sum_by_group(
  rule: Rule,
  row: [Group],
  unseen: [Group],
  answer: Int,
  worth: [Int],
  end: Int,
) {
  require worth.size == group_count, 0 <= end <= unseen.size
  require every at, group in unseen {
    winning_deals(rule, row + [group], unseen.without(at), answer) == worth[group]
  }

  claim deals_from(rule, row, unseen, answer, end) == weighted(unseen[..end], worth)

  if end > 0 {
    last = end - 1
    sum_by_group(rule, row, unseen, answer, worth, last)
  }
}
