// Shows that what the rivals and the pace go by is the same at two tables that look alike.
part of play

proof fn odds_agree(a: Deal, b: Deal, turned: Turned) {
  require a.question == b.question, a.cards[..turned] == b.cards[..turned]
  require is_permutation(a.cards[turned..], b.cards[turned..])
  claim a.odds[turned] == b.odds[turned]

  questions.counts_hide_the_order(
    a.question,
    a.cards[..turned],
    a.cards[turned..],
    b.cards[turned..],
  )
}

// The odds are the same now, and they still will be if the next cards are the same.
proof fn odds_go_on_agreeing(a: Play, b: Play) {
  spec (first, second, next) = (a.round.deal, b.round.deal, a.round.turned + 1)
  spec is_next_alike =
    look_alike(a, b) and next <= hand_size and first.cards[..next] == second.cards[..next]
  claim if look_alike(a, b) { a.round.odds() == b.round.odds() }
  claim if is_next_alike {
    is_permutation(first.cards[next..], second.cards[next..])
      and first.odds[next] == second.odds[next]
  }

  if look_alike(a, b) { odds_agree(first, second, a.round.turned) }
  if is_next_alike { odds_agree(first, second, next) }
}

// Each rival would take or doubt the same answer.
proof fn rivals_agree(a: Play, b: Play) {
  claim if look_alike(a, b) {
    every rival: Rival {
      rival.choice(a.round.odds(), a.round.open_answers())
          == rival.choice(b.round.odds(), b.round.open_answers())
        and rival.doubt(a.round.odds(), a.round.taken_answers())
          == rival.doubt(b.round.odds(), b.round.taken_answers())
    }
  }

  if look_alike(a, b) {
    odds_agree(a.round.deal, b.round.deal, a.round.turned)
    prove a.round.open_answers() == b.round.open_answers()
  }
}

// The next card would get the same time.
proof fn paces_agree(a: Play, b: Play) {
  spec are_alike = have_same_moves(a, b) and show_same_cards(a.round, b.round)
  claim if are_alike {
    next_card_time(a.round, a.players, a.card_time)
      == next_card_time(b.round, b.players, b.card_time)
  }

  if are_alike {
    odds_agree(a.round.deal, b.round.deal, a.round.turned)
    prove a.round.open_answers() == b.round.open_answers()
    prove a.round.taken_answers() == b.round.taken_answers()
  }
}
