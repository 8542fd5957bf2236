import ./helpers { black, color_round, red, tie }

fn turn_to(edit round: Round, turned: Int) {
  for _ in round.turned..turned { round.turn_card() }
}

fn lock_in(edit round: Round, seat: Seat, answer: Int?) {
  round.buzz(seat)
  round.choose(answer)
}

fn all_points(round: Round) -> List<Int> { List.filled_by(4, seat => round.points(seat)) }

test "a right answer wins the prize at its buzz, and a wrong or missing one loses it" {
  var round = color_round()
  lock_in(edit round, 2, black)
  turn_to(edit round, 3)
  lock_in(edit round, 0, none)
  turn_to(edit round, 8)
  lock_in(edit round, 1, red)
  expect all_points(round) == [0, 0, 0, 0]

  turn_to(edit round, 10)
  expect all_points(round) == [-70, 20, -100, 0]

  // With five red and three black, red fails only if two of the 23 black cards come.
  expect round.chance_taken(1) == Chance { deals: 44 * 43 - 23 * 22, out_of: 44 * 43 }
  expect round.chance_taken(0) is none and round.chance_taken(3) is none
}

test "the first to buzz holds up the cards and the other seats" {
  var round = color_round()
  round.buzz(3)
  round.buzz(0)
  round.turn_card()
  expect round.answering == 3 and round.turned == 0
}

test "an answer that's taken or doesn't exist leaves the player choosing" {
  var round = color_round()
  lock_in(edit round, 0, red)
  lock_in(edit round, 1, each(red, 3, -1))
  expect round.answering == 1 and round.buzzes[1] is none
}

test "nobody can buzz when every answer is taken" {
  var round = color_round()
  for seat, answer in [black, red, tie] { lock_in(edit round, seat, answer) }
  round.buzz(3)
  expect round.answering is none
}

test "a buzz is allowed before the last card, but not after it" {
  var round = color_round()
  turn_to(edit round, 9)
  lock_in(edit round, 0, red)
  round.turn_card()
  lock_in(edit round, 1, tie)
  expect all_points(round) == [10, 0, 0, 0]
}
