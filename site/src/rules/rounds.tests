import ./helpers { black, color_round, doubting_round, lock_in, lock_in_doubt, red, tie }

fn turn_to(edit round: Round, turned: Int) {
  for _ in round.turned..turned { round.turn_card() }
}

fn all_points(round: Round) -> List<Int> { List.filled_by(4, seat => round.points(seat)) }

test "a right answer wins the prize at its buzz, and a wrong or missing one loses it" {
  var round = color_round()
  lock_in(edit round, 2, black)
  turn_to(edit round, 3)
  lock_in(edit round, 0, none)
  turn_to(edit round, 8)
  lock_in(edit round, 1, red)
  expect all_points(round) == [0, 0, 0, 0]

  turn_to(edit round, 10)
  expect all_points(round) == [-70, 20, -100, 0]

  // With five red and three black, red fails only if two of the 23 black cards come.
  expect round.chance_taken(1) == Chance { deals: 44 * 43 - 23 * 22, out_of: 44 * 43 }
  expect round.chance_taken(0) is none and round.chance_taken(3) is none
}

test "the first to buzz holds up the cards and the other seats" {
  var round = color_round()
  round.start_turn(Turn { seat: 3 })
  round.start_turn(Turn { seat: 0 })
  round.turn_card()
  expect round.turn?.seat == 3 and round.turned == 0
}

test "an answer that's taken or doesn't exist leaves the player choosing" {
  var round = color_round()
  lock_in(edit round, 0, red)
  lock_in(edit round, 1, each(red, 3, -1))
  expect round.turn?.seat == 1 and round.buzzes[1] is none
}

test "nobody can buzz when every answer is taken" {
  var round = color_round()
  for seat, answer in [black, red, tie] { lock_in(edit round, seat, answer) }
  round.start_turn(Turn { seat: 3 })
  expect round.turn is none
}

test "a buzz is allowed before the last card, but not after it" {
  var round = color_round()
  turn_to(edit round, 9)
  lock_in(edit round, 0, red)
  round.turn_card()
  lock_in(edit round, 1, tie)
  expect all_points(round) == [10, 0, 0, 0]
}

test "a doubt wins half the prize if its answer is wrong, and loses that if it's right or missing" {
  (taken, doubted, points) = each(
    (black, some(black), [-100, 35, 0, 5]),
    (red, some(red), [100, -35, 0, -5]),
    (black, none, [-100, -35, 0, -5]),
  )
  var round = doubting_round()
  lock_in(edit round, 0, taken)
  turn_to(edit round, 3)
  lock_in_doubt(edit round, 1, doubted)
  turn_to(edit round, 9)
  lock_in_doubt(edit round, 3, doubted)
  expect all_points(round) == [0, 0, 0, 0]

  round.turn_card()
  expect all_points(round) == points and round.holder(taken) == 0
  expect round.doubters(taken) == if doubted is none { [] } else { [1, 3] }
}

test "a doubt needs a taken answer, a hidden card, a buzz and nobody choosing" {
  var round = doubting_round()
  lock_in(edit round, 3, none)
  round.start_turn(Turn { seat: 1, is_doubt: true })
  expect round.turn is none
  lock_in(edit round, 0, red)
  for seat in [0, 3] { round.start_turn(Turn { seat, is_doubt: true }) }
  expect round.turn is none
  round.start_turn(Turn { seat: 2 })
  round.start_turn(Turn { seat: each(1, 2), is_doubt: true })
  expect round.turn == Turn { seat: 2 }
  round.choose(black)
  turn_to(edit round, 10)
  round.start_turn(Turn { seat: 1, is_doubt: true })
  expect round.turn is none
}

test "a doubt can't pick a free answer or turn into a buzz for one, and it uses up the buzz" {
  var round = doubting_round()
  lock_in(edit round, 0, red)
  round.start_turn(Turn { seat: 1, is_doubt: true })
  lock_in(edit round, 1, each(black, 3, -1))
  expect round.turn == Turn { seat: 1, is_doubt: true }
  round.choose(red)
  lock_in(edit round, 1, black)
  expect round.buzzes[1] == Buzz { turned: 0, answer: red, is_doubt: true } and round.is_open(black)
}

test "an answer can be doubted when every one is taken, unless doubts aren't allowed" {
  allows_doubts = each(true, false)
  var round = Round(color_round().deal, allows_doubts: allows_doubts)
  for seat, answer in [black, red, tie] { lock_in(edit round, seat, answer) }
  round.start_turn(Turn { seat: 3, is_doubt: true })
  expect (round.turn?.seat == 3) == allows_doubts
}

test "a doubt's chance is that of its answer being wrong, and it comes after the buzz it doubts" {
  var round = doubting_round()
  turn_to(edit round, 8)
  lock_in(edit round, 2, red)
  lock_in_doubt(edit round, 0, red)
  expect round.chance_taken(0) == Chance { deals: 23 * 22, out_of: 44 * 43 }
  expect round.buzz_order() == [2, 0]
}
