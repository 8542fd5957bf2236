// The sentences that describe a game.
import ../rules/cards { all_cards }
import ../rules/deals { favorite_limit }
import ../rules/games { Game }
import ../rules/players { Players }
import ../rules/rounds { Round, Seat, all_seats }

// These use a true minus sign, which is as wide as a plus.
pub fn score_text(points: Int) -> Text {
  if points < 0 { "−{-points}" } else { "{points}" }
}

pub fn change_text(points: Int) -> Text {
  if points > 0 { "+{points}" } else { score_text(points) }
}

// What the host says about the state of play.
pub fn prompt(game: Game) -> Text {
  round = game.play.round
  if round.is_over() { return outcome(round, game.players) }
  if round.turn is some(turn) {
    name = game.players[turn.seat].title()
    return turn_prompt(name, game.play.is_person(turn.seat), turn.is_doubt)
  }

  if game.persons_turn() is not none { return "Pick an answer as soon as you dare." }
  people = all_seats.filter(seat => game.play.is_person(seat))
  if people.any(seat => round.can_buzz(seat)) {
    "Buzz as soon as you dare, then pick an answer."
  } else if people.any(seat => round.can_doubt(seat)) {
    "Every answer is taken, but you can doubt one."
  } else {
    "Let's see how the cards fall."
  }
}

table turn_prompt(name: Str, is_person: Bool, is_doubt: Bool) -> Text {
  _ | true  | false => "{name}, pick your answer!"
  _ | true  | true  => "{name}, which answer do you doubt?"
  _ | false | false => "{name} buzzes!"
  _ | false | true  => "{name} doubts!"
}

pub fn outcome(round: Round, players: Players) -> Text {
  answer = round.deal.right_answer()
  winner = match round.holder(answer) {
    some(seat) => "{players[seat].title()} wins {round.points(seat)}."
    none => "Nobody had it."
  }

  "The answer is “{round.deal.question.label(answer)}”. {winner}"
}

// What a seat has done with its buzz.
pub fn seat_status(round: Round, seat: Seat) -> Text {
  if round.turn?.seat == seat { return "Choosing…" }
  if round.is_in_play(seat) { return "Watching" }
  buzz = round.buzzes[seat] else return "No buzz"
  answer = buzz.answer else return "Ran out of time"
  label = round.deal.question.label(answer)
  if buzz.is_doubt { "Doubts “{label}”" } else { label }
}

// What the host did before asking this question.
pub fn host_note(game: Game) -> Text {
  deck_size = game.play.round.deal.cards.size
  deck = if deck_size == all_cards.size {
    "A fresh deck."
  } else {
    "Same deck, down to {deck_size} cards."
  }

  skip = game.skips.named else return deck
  favorite = skip.odds.favorite()
  rounded = skip.odds.chance(favorite).text()

  // A skipped favorite is above the limit, even if it rounds down to it.
  chance = if rounded == "{favorite_limit}%" { "just over {rounded}" } else { rounded }
  reason = "“{skip.question.label(favorite)}” was already {chance} likely"
  others = game.skips.latest.size - 1
  more = if others == 0 { "" } else { " And {others} more like it." }
  "{deck} I skipped “{skip.question.text}” since {reason}.{more}"
}

// The running count for a question that asks for a number.
pub fn progress(round: Round) -> Text? {
  question = round.deal.question
  :measure(measure, _) = question.rule else return none
  row = question.groups_of(round.face_up())
  match measure {
    :count | :place_of(_) => "{question.kinds[0].label} so far: {row.count(group => group == 0)}"
    :biggest_group => "Biggest suit so far: {measure.of(row)}"
    :longest_run => "Longest run so far: {measure.of(row)}"
    :changes => "Changes so far: {measure.of(row)}"
  }
}

// The running count for one side of a contest that's decided by counting.
pub fn side_progress(round: Round, answer: Int) -> Text? {
  if round.deal.question.rule is :contest(:first_run(_), _) { return none }
  kind = try round.deal.question.kind_for(answer)
  "{round.face_up().count(card => kind.has(card))} so far"
}
