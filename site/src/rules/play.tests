import ./helpers { black, color_round, doubting_round, red, tie }
import ./players { Player, Rival }
import ./rounds { Buzz, all_seats }

const ada = Player.person("Ada")

fn new_play(players: Players) -> Play { Play(color_round(), players, 2s, 1s) }

fn doubting_play(players: Players) -> Play { Play(doubting_round(), players, 2s, 1s) }

fn run(edit play: Play, time: Duration) {
  for _ in 0..time.ms() / 50 { play.advance(50ms) }
}

test "the cards turn at a steady pace, after time to read the question" {
  var play = new_play([ada; 4])
  run(edit play, 2950ms)
  expect play.round.turned == 0
  run(edit play, 50ms)
  expect play.round.turned == 1
  run(edit play, 18s)
  expect play.round.is_over() and not play.is_finished()
  run(edit play, 2450ms)
  expect not play.is_finished()
  run(edit play, 50ms)
  expect play.is_finished()
}

// Black is 48% after one card. Red is 66% after six cards, and 86% after seven.
test "each rival buzzes at the first card that's good enough for its nerve" {
  var play = new_play([:rival(:tortoise), :rival(:hare), :rival(:fox), :rival(:owl)])
  run(edit play, 30s)
  expect play.round.buzzes
    == [none, Buzz { turned: 1, answer: black }, none, Buzz { turned: 6, answer: red }]

  play = new_play([:rival(:tortoise), ada, ada, ada])
  run(edit play, 30s)
  expect play.round.buzzes[0] == Buzz { turned: 7, answer: red }
}

// Each card is up for two seconds.
test "a rival lets its share of a card's time go by, and then takes a second to choose" {
  (rival, turned, delay) = each(
    (Rival.hare, 1, 1500ms),
    (Rival.fox, 6, 1300ms),
    (Rival.owl, 6, 1100ms),
    (Rival.tortoise, 7, 900ms),
  )
  var play = new_play([ada, :rival(rival), ada, ada])
  run(edit play, 1s + 2s * turned + delay - 50ms)
  expect play.round.turned == turned and play.round.can_buzz(1)
  run(edit play, 50ms)
  expect play.round.turn?.seat == 1
  run(edit play, 950ms)
  expect play.round.turn?.seat == 1
  run(edit play, 50ms)
  expect play.round.buzzes[1]?.answer is not none
}

test "a quick person can take the answer that a rival wants" {
  var play = new_play([ada, :rival(:hare), ada, ada])
  run(edit play, 4450ms)
  play.buzz(0)
  run(edit play, 5s)
  play.choose(black)
  expect play.round.buzzes[..2] == [some(Buzz { turned: 1, answer: black }), none]
}

test "people can't buzz or choose for a rival" {
  var play = new_play([ada, :rival(:hare), ada, ada])
  play.buzz(1)
  expect play.round.turn is none
  run(edit play, 4500ms)
  play.choose(tie)
  expect play.round.turn?.seat == 1
}

test "buzzing again doesn't buy more time to choose" {
  var play = new_play([ada; 4])
  play.buzz(2)
  run(edit play, 5950ms)
  play.buzz(each(1, 2))
  expect play.round.turn?.seat == 2
  run(edit play, 50ms)
  expect play.round.buzzes[2] == Buzz { turned: 0, answer: none }
}

test "the cards hurry once every person has buzzed" {
  var play = new_play([ada, :rival(:owl), :rival(:owl), :rival(:owl)])
  play.buzz(0)
  play.choose(red)
  run(edit play, 3s + 1200ms * 9 - 50ms)
  expect not play.round.is_over()
  run(edit play, 50ms)
  expect play.round.is_over()
}

// Red is certain after nine cards.
test "with a buzz still to make, the cards hurry only once no open answer can win" {
  (taken, last_card_time) = each((red, 1200ms), (black, 2s))
  var play = new_play([ada; 4])
  play.buzz(0)
  play.choose(taken)
  run(edit play, 3s + 2s * 8 + last_card_time - 50ms)
  expect play.round.turned == 9
  run(edit play, 50ms)
  expect play.round.is_over()
}

fn lock_in(edit play: Play, seat: Seat, answer: Int) {
  play.buzz(seat)
  play.choose(answer)
}

test "a doubt stops the cards for six seconds, and stays a doubt if no answer follows" {
  var play = doubting_play([ada; 4])
  lock_in(edit play, 0, red)
  play.doubt(2)
  run(edit play, 5950ms)
  play.doubt(each(1, 2))
  lock_in(edit play, 2, black)
  expect play.round.turn?.seat == 2 and play.round.turned == 0
  run(edit play, 50ms)
  expect play.round.buzzes[2] == Buzz { turned: 0, answer: none, is_doubt: true }
}

test "people can't doubt for a rival" {
  var play = doubting_play([ada, :rival(:hare), ada, ada])
  lock_in(edit play, 0, red)
  play.doubt(1)
  expect play.round.turn is none
}

test "with every answer taken, the cards hurry only once no person has a doubt left" {
  (has_doubted, card_time) = each((false, 2s), (true, 1200ms))
  var play = doubting_play([ada; 4])
  for seat, answer in [black, red, tie] { lock_in(edit play, seat, answer) }
  if has_doubted {
    play.doubt(3)
    play.choose(tie)
  }

  run(edit play, 3s + card_time * 9 - 50ms)
  expect play.round.turned == 9
  run(edit play, 50ms)
  expect play.round.is_over()
}

test "the cards hurry past a certain answer, until someone takes one that can be doubted" {
  (takes_tie, last_card_time) = each((false, 1200ms), (true, 2s))
  var play = doubting_play([ada; 4])
  lock_in(edit play, 0, red)
  run(edit play, 3s + 2s * 8 + 1s)
  if takes_tie { lock_in(edit play, 1, tie) }
  run(edit play, last_card_time - 1s - 50ms)
  expect play.round.turned == 9
  run(edit play, 50ms)
  expect play.round.is_over()
}

// Before any card, a tie is 73% likely to be wrong.
test "a rival doubts as fast as it buzzes" {
  (rival, delay) = each((Rival.hare, 2250ms), (Rival.fox, 1950ms))
  var play = doubting_play([ada, :rival(rival), ada, ada])
  lock_in(edit play, 0, tie)
  run(edit play, delay - 50ms)
  expect play.round.turn is none
  run(edit play, 50ms)
  expect play.round.turn == Turn { seat: 1, is_doubt: true }
  run(edit play, 950ms)
  expect play.round.turn?.seat == 1
  run(edit play, 50ms)
  expect play.round.doubters(tie) == [1]
}

test "a card waits for the rivals to doubt an answer that's taken at the last moment" {
  var play = doubting_play([ada, :rival(:hare), :rival(:fox), :rival(:owl)])
  run(edit play, 2950ms)
  lock_in(edit play, 0, tie)
  run(edit play, 2100ms)
  expect play.round.turned == 0 and play.round.doubters(tie) == [1, 2]
  run(edit play, 50ms)
  expect play.round.turned == 1
}

type Step = buzz(Seat) | doubt(Seat) | choose(u8) | wait(u8)

test "however people mash the keys, only the right answer and doubts of wrong ones win" (
  players: Players,
  allows_doubts: Bool,
  steps: List<Step>,
) {
  var play = if allows_doubts { doubting_play(players) } else { new_play(players) }
  for step in steps {
    match step {
      :buzz(seat) => play.buzz(seat)
      :doubt(seat) => play.doubt(seat)
      :choose(answer) => play.choose(answer % 4)
      :wait(ticks) => run(edit play, 50ms * ticks)
    }
  }

  run(edit play, 40s)
  expect play.is_finished()
  doubters = [black, tie].flat_map(wrong => play.round.doubters(wrong))
  expect allows_doubts or doubters.is_empty()
  for seat in all_seats {
    expect (play.round.points(seat) > 0) == (play.round.holder(red) == seat or doubters.has(seat))
  }
}
