// Shows that what the rivals and the pace go by is the same at two tables that look alike.
part of play

proof fn odds_agree(a: Deal, b: Deal, turned: Turned) {
  require a.question == b.question, a.cards[..turned] == b.cards[..turned]
  require is_permutation(a.cards[turned..], b.cards[turned..])
  claim a.odds[turned] == b.odds[turned]

  questions.counts_hide_the_order(
    a.question,
    a.cards[..turned],
    a.cards[turned..],
    b.cards[turned..],
  )
}

// The odds are the same now, and they still will be if the next cards are the same.
proof fn odds_go_on_agreeing(a: Play, b: Play) {
  spec (first, second, next) = (a.round.deal, b.round.deal, a.round.turned + 1)
  spec is_next_alike =
    look_alike(a, b) and next <= hand_size and first.cards[..next] == second.cards[..next]
  claim if look_alike(a, b) { a.round.odds() == b.round.odds() }
  claim if is_next_alike {
    is_permutation(first.cards[next..], second.cards[next..])
      and first.odds[next] == second.odds[next]
  }

  if look_alike(a, b) { odds_agree(first, second, a.round.turned) }
  if is_next_alike { odds_agree(first, second, next) }
}
