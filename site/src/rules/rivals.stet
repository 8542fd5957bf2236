// When the rivals at a table buzz or doubt, and for which answers.
import ./players { Players, Rival }
import ./rounds { Round, Seat, Turn, all_seats }
import ./timer { Timer }

// True if this seat has a rival, and the answer is open with a chance that's above its nerve.
pub spec fn tempts(round: Round, players: Players, seat: Seat, answer: Int) -> Bool {
  :rival(rival) = players[seat] else return false
  deals = round.deal.odds[round.turned].deals
  round.is_open(answer) and deals[answer] * 100 > deals.sum() * rival.nerve
}

pub spec fn is_tempted(round: Round, players: Players, seat: Seat) -> Bool {
  round.has_answer_to_take(seat)
    and any answer in 0..round.deal.answer_count() { tempts(round, players, seat, answer) }
}

// True if this seat has a rival, and the answer is taken with a chance of being wrong that's above
// its limit.
pub spec fn looks_wrong(round: Round, players: Players, seat: Seat, answer: Int) -> Bool {
  :rival(rival) = players[seat] else return false
  deals = round.deal.odds[round.turned].deals
  round.is_taken(answer) and (deals.sum() - deals[answer]) * 100 > deals.sum() * rival.doubt_limit
}

pub spec fn is_doubtful(round: Round, players: Players, seat: Seat) -> Bool {
  round.has_answer_to_doubt(seat)
    and any answer in 0..round.deal.answer_count() { looks_wrong(round, players, seat, answer) }
}

// The turn that a rival wants now. It doubts only if it has no answer to take.
pub fn wanted_turn(round: Round, players: Players, card_timer: Timer) -> Turn? {
  seat = try all_seats.first_where(
    other => answer_to_take(round, players, card_timer, other) is not none
      or answer_to_doubt(round, players, card_timer, other) is not none
  )
  Turn { seat, is_doubt: answer_to_take(round, players, card_timer, seat) is none }
}

// The answer that a rival would pick in this turn.
pub fn wanted_answer(round: Round, players: Players, card_timer: Timer, turn: Turn) -> Int? {
  if turn.is_doubt {
    answer_to_doubt(round, players, card_timer, turn.seat)
  } else {
    answer_to_take(round, players, card_timer, turn.seat)
  }
}

fn answer_to_take(round: Round, players: Players, card_timer: Timer, seat: Seat) -> Int? {
  claim if result is some(answer) {
    tempts(round, players, seat, answer) and is_tempted(round, players, seat)
  }

  claim if result is none and players[seat] is :rival(rival) and has_reacted(rival, card_timer) {
    not is_tempted(round, players, seat)
  }

  :rival(rival) = players[seat] else return none
  if not has_reacted(rival, card_timer) or not round.has_answer_to_take(seat) { return none }
  rival.choice(round.odds(), round.open_answers())
}

fn answer_to_doubt(round: Round, players: Players, card_timer: Timer, seat: Seat) -> Int? {
  claim if result is some(answer) {
    looks_wrong(round, players, seat, answer) and is_doubtful(round, players, seat)
  }

  claim if result is none and players[seat] is :rival(rival) and has_reacted(rival, card_timer) {
    not is_doubtful(round, players, seat)
  }

  :rival(rival) = players[seat] else return none
  if not has_reacted(rival, card_timer) or not round.has_answer_to_doubt(seat) { return none }
  rival.doubt(round.odds(), round.taken_answers())
}

fn has_reacted(rival: Rival, card_timer: Timer) -> Bool {
  claim if card_timer.is_done() { result }

  card_timer.elapsed * 100 >= card_timer.length * rival.delay
}
