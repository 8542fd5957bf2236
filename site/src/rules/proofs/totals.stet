// Shows that each deal is counted once, since it makes exactly one answer right.
part of counting

proof fn counts_add_up(rule: Rule, row: [Group], unseen: [Group], counts: [Int]) {
  require row.size <= hand_size, counts.size == rule.answer_count()
  require every answer, deals in counts { deals == winning_deals(rule, row, unseen, answer) }
  claim counts.sum() == possible_deals(unseen.size, hand_size - row.size)

  deals_add_up(rule, row, unseen)
}

spec fn answers(rule: Rule) -> [Int] { range_list(0, rule.answer_count()) }

proof fn deals_add_up(rule: Rule, row: [Group], unseen: [Group]) {
  require row.size <= hand_size
  decreases (unseen.size, unseen.size + 1)
  claim answers(rule).sum(answer => winning_deals(rule, row, unseen, answer))
    == possible_deals(unseen.size, hand_size - row.size)

  if row.size == hand_size {
    right = rule.judge(row)
    prove every end in 0..=rule.answer_count() {
      range_list(0, end).sum(answer => winning_deals(rule, row, unseen, answer))
        == if right < end { 1 } else { 0 }
    }
  } else {
    first_deals_add_up(rule, row, unseen, unseen.size)
  }
}

// The same, for the deals in which the next card is one of the first `end` unseen cards.
proof fn first_deals_add_up(rule: Rule, row: [Group], unseen: [Group], end: Int) {
  require row.size < hand_size, 0 <= end <= unseen.size
  decreases (unseen.size, end)
  claim answers(rule).sum(answer => deals_from(rule, row, unseen, answer, end))
    == end * possible_deals(unseen.size - 1, hand_size - row.size - 1)

  if end > 0 {
    next = end - 1
    (longer, rest) = (row + [unseen[next]], unseen.without(next))
    deals_add_up(rule, longer, rest)
    first_deals_add_up(rule, row, unseen, next)
    prove answers(rule).sum(answer => deals_from(rule, row, unseen, answer, end))
      == answers(rule).sum(answer => winning_deals(rule, longer, rest, answer))
        + answers(rule).sum(answer => deals_from(rule, row, unseen, answer, next))
  }
}
