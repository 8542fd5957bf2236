import ./helpers { play_out }
import ./players { Player }

const ada = Player.person("Ada")
const timid = Player.rival(:tortoise)

test "the score adds up over the questions, and the game stops at the last" {
  var game = Game([timid, ada, timid, timid], 3, 2s, 5)
  for is_right in [true, false, true] {
    right = game.play.round.deal.right_answer()
    game.choose(if is_right { right } else { (right + 1) % 3 })
    play_out(edit game)
    game.go_on()
    game.go_on()
  }

  expect game.score(1) == 100 - 100 + 100
  expect game.question_number() == 3 and game.rounds().size == 3 and game.is_over
}

test "with two people, an answer counts only after a buzz" {
  var game = Game([ada, timid, ada, timid], 4, 2s, 5)
  game.choose(0)
  expect game.persons_turn() is none and game.play.round.holder(0) is none
  game.buzz(2)
  expect game.persons_turn()?.seat == 2
  game.choose(0)
  expect game.play.round.holder(0) == 2
}

test "alone, reaching for an answer that isn't open doesn't use up the buzz" {
  var game = Game([ada, timid, timid, timid], 4, 2s, 5)
  game.choose(8)
  expect game.play.round.can_buzz(0) and game.persons_turn()?.seat == 0
}

test "alone, a taken answer is doubted only after a doubt, which can't take a free one" {
  var game = Game([ada, :rival(:hare), timid, timid], 4, 2s, 5, allows_doubts: true)
  while game.play.round.taken_answers().is_empty() { game.advance(50ms) }
  (taken, free) = (game.play.round.taken_answers()[0], game.play.round.open_answers()[0])
  game.choose(taken)
  expect game.play.round.can_buzz(0)
  game.doubt(0)
  game.choose(free)
  expect game.persons_turn()?.seat == 0 and game.play.round.is_open(free)
  game.choose(taken)
  expect game.play.round.doubters(taken) == [0]
}

// The host skips two questions before the first with seed 39, and none with seed 5.
test "the first card waits 2.5 seconds for the question to be read, and as long again for a skip" {
  (seed, skips, time) = each((5, 0, 4500ms), (39, 2, 7s))
  game = Game([timid; 4], 4, 2s, seed)
  expect game.skips.latest.size == skips and game.play.card_timer.length == time
}

test "each question comes with the skips that led to it" {
  var game = Game([timid; 4], 12, 2s, 5), host = Host(5), skipped = 0
  while not game.is_over {
    expect game.skips.latest == host.pick().skips
    skipped += game.skips.latest.size
    play_out(edit game)
    game.go_on()
  }

  expect skipped > 0
}
