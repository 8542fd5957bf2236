// The sentences that describe a game.
import ../rules/games { Game }
import ../rules/players { Players }
import ../rules/rounds { Round, Seat, all_seats }

// These use a true minus sign, which is as wide as a plus.
pub fn score_text(points: Int) -> Text {
  if points < 0 { "−{-points}" } else { "{points}" }
}

pub fn change_text(points: Int) -> Text {
  if points > 0 { "+{points}" } else { score_text(points) }
}

// What the host says about the state of play.
pub fn prompt(game: Game) -> Text {
  round = game.play.round
  if round.is_over() { return outcome(round, game.players) }
  if round.answering is some(seat) {
    name = game.players[seat].title()
    return if game.play.is_person(seat) { "{name}, pick your answer!" } else { "{name} buzzes!" }
  }

  if game.chooser() is not none { return "Pick an answer as soon as you dare." }
  can_anyone_buzz = all_seats.any(seat => game.play.is_person(seat) and round.can_buzz(seat))
  if can_anyone_buzz {
    "Buzz as soon as you dare, then pick an answer."
  } else {
    "Let's see how the cards fall."
  }
}

pub fn outcome(round: Round, players: Players) -> Text {
  answer = round.deal.right_answer()
  winner = match round.holder(answer) {
    some(seat) => "{players[seat].title()} wins {round.points(seat)}."
    none => "Nobody had it."
  }

  "The answer is “{round.deal.question.label(answer)}”. {winner}"
}

// What a seat has done with its buzz.
pub fn seat_status(round: Round, seat: Seat) -> Text {
  if round.answering == seat { return "Choosing…" }
  if round.is_in_play(seat) { return "Watching" }
  buzz = round.buzzes[seat] else return "No buzz"
  answer = buzz.answer else return "Ran out of time"
  round.deal.question.label(answer)
}
