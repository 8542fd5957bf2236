// Proves that nothing in the play gives away a hidden card, by playing two tables that look alike.
part of play

import ../cards { hand_size }
import ../deals { Deal, Turned }
import ../questions

// Two tables that nobody could tell apart, since they differ only in where the unseen cards lie.
spec fn look_alike(a: Play, b: Play) -> Bool {
  have_same_moves(a, b) and show_same_cards(a.round, b.round) and a.card_timer == b.card_timer
}

spec fn have_same_moves(a: Play, b: Play) -> Bool {
  (a.players, a.card_time, a.choice_timer) == (b.players, b.card_time, b.choice_timer)
    and (a.round.turned, a.round.turn, a.round.buzzes)
      == (b.round.turned, b.round.turn, b.round.buzzes)
    and a.round.allows_doubts == b.round.allows_doubts
}

spec fn show_same_cards(a: Round, b: Round) -> Bool {
  a.deal.question == b.deal.question
    and a.face_up() == b.face_up()
    and is_permutation(a.unseen(), b.unseen())
}

// Neither a rival's buzz nor the pace gives away a hidden card. As time passes, the same things
// happen at two tables that look alike, and they go on looking alike until different cards turn up.
// Nothing calls this, or the next function. They're here to be proved.
pub fn time_hides_the_cards(edit a: Play, edit b: Play, time: Duration) -> ProofOnly<Bool> {
  claim result

  spec were_alike = look_alike(a, b)
  proof odds_go_on_agreeing(a, b)
  proof rivals_agree(a, b, a.card_timer)
  proof rivals_agree(a, b, Timer { ..a.card_timer, elapsed: a.card_timer.elapsed + time })
  spec was_choosing = a.round.turn is not none
  a.advance(time)
  b.advance(time)

  // First the moves agree. Then, if the same cards are face up, so do the odds and the pace.
  prove if were_alike and was_choosing { have_same_moves(a, b) and a.card_timer == b.card_timer }
  prove if were_alike and not was_choosing { a.round.turn == b.round.turn }
  prove if were_alike and not was_choosing { a.round.turned == b.round.turned }
  prove if were_alike and not was_choosing { have_same_moves(a, b) }
  prove if were_alike and a.round.face_up() == b.round.face_up() {
    a.round.odds() == b.round.odds()
  }

  prove if were_alike and a.round.face_up() == b.round.face_up() {
    show_same_cards(a.round, b.round)
  }

  proof paces_agree(a, b)
  prove if were_alike and a.round.face_up() == b.round.face_up() { a.card_timer == b.card_timer }
  proof_only(
    if were_alike {
      have_same_moves(a, b) and (look_alike(a, b) or a.round.face_up() != b.round.face_up())
    }
  )
}

// Nor can a person learn anything from whether a buzz, a doubt or an answer is accepted.
pub fn moves_hide_the_cards(
  edit a: Play,
  edit b: Play,
  seat: Seat?,
  doubter: Seat?,
  answer: Int?,
) -> ProofOnly<Bool> {
  claim result

  spec were_alike = look_alike(a, b)
  if seat is some(buzzer) {
    a.buzz(buzzer)
    b.buzz(buzzer)
  }

  if doubter is some(buzzer) {
    a.doubt(buzzer)
    b.doubt(buzzer)
  }

  if answer is some(chosen) {
    a.choose(chosen)
    b.choose(chosen)
  }

  proof paces_agree(a, b)
  proof_only(if were_alike { look_alike(a, b) })
}

// The lemmas below show that what the rivals and the pace go by is the same at both tables.

proof fn odds_agree(a: Deal, b: Deal, turned: Turned) {
  require a.question == b.question, a.cards[..turned] == b.cards[..turned]
  require is_permutation(a.cards[turned..], b.cards[turned..])
  claim a.odds[turned] == b.odds[turned]

  questions.counts_hide_the_order(
    a.question,
    a.cards[..turned],
    a.cards[turned..],
    b.cards[turned..],
  )
}

// The odds are the same now, and they still will be if the next cards are the same.
proof fn odds_go_on_agreeing(a: Play, b: Play) {
  spec (first, second, next) = (a.round.deal, b.round.deal, a.round.turned + 1)
  spec is_next_alike =
    look_alike(a, b) and next <= hand_size and first.cards[..next] == second.cards[..next]
  claim if look_alike(a, b) { a.round.odds() == b.round.odds() }
  claim if is_next_alike {
    is_permutation(first.cards[next..], second.cards[next..])
      and first.odds[next] == second.odds[next]
  }

  if look_alike(a, b) { odds_agree(first, second, a.round.turned) }
  if is_next_alike { odds_agree(first, second, next) }
}

// At any moment of the card, the same rival would want the same turn, and pick the same answer.
proof fn rivals_agree(a: Play, b: Play, card_timer: Timer) {
  spec are_answers_alike = every turn: Turn {
    rivals.wanted_answer(a.round, a.players, card_timer, turn)
      == rivals.wanted_answer(b.round, b.players, card_timer, turn)
  }

  claim if look_alike(a, b) {
    are_answers_alike
      and rivals.wanted_turn(a.round, a.players, card_timer)
        == rivals.wanted_turn(b.round, b.players, card_timer)
  }

  if look_alike(a, b) {
    odds_agree(a.round.deal, b.round.deal, a.round.turned)
    prove a.round.odds() == b.round.odds()
    prove a.round.open_answers() == b.round.open_answers()
    prove a.round.taken_answers() == b.round.taken_answers()
    prove are_answers_alike
  }
}

// The next card would get the same time.
proof fn paces_agree(a: Play, b: Play) {
  spec are_alike = have_same_moves(a, b) and show_same_cards(a.round, b.round)
  claim if are_alike {
    time_for_card(a.round, a.players, a.card_time) == time_for_card(b.round, b.players, b.card_time)
  }

  if are_alike {
    odds_agree(a.round.deal, b.round.deal, a.round.turned)
    prove a.round.open_answers() == b.round.open_answers()
    prove a.round.taken_answers() == b.round.taken_answers()
  }
}
