import random
import ../rules/cards { Deck }
import ../rules/helpers {
  black, color_round, doubting_round, lock_in, lock_in_doubt, question_about, red, tie,
}
import ../rules/host { Host }

test "a buzz is judged by its chance, and by whether it won" {
  (turned, answer, expected) = each(
    (0, red, "Lucky!"),
    (1, black, "Against the odds."),
    (6, red, "Well judged."),
    (9, red, "A sure thing."),
    (9, tie, "No hope."),
  )
  var round = color_round()
  for _ in 0..turned { round.turn_card() }
  lock_in(edit round, 0, answer)
  lock_in(edit round, 1, none)
  for _ in turned..10 { round.turn_card() }
  expect verdict(round, 0) == expected and verdict(round, 1) == "Too slow."
}

test "a doubt is judged by the chance that its answer was wrong" {
  (turned, answer, expected) = each(
    (0, red, "Unlucky."),
    (1, black, "Well judged."),
    (6, red, "Against the odds."),
    (9, red, "No hope."),
    (9, tie, "A sure thing."),
  )
  var round = doubting_round()
  for _ in 0..turned { round.turn_card() }
  lock_in(edit round, 0, answer)
  lock_in_doubt(edit round, 1, answer)
  for _ in turned..10 { round.turn_card() }
  expect verdict(round, 1) == expected
}

// The suits are ♦ ♠ ♥ ♦ ♣ ♣ ♦ ♠ ♦ ♣, so red leads by three to one, and then it's a tie.
test "a likely answer that loses is unlucky" {
  var rng = random.new(2)
  var round = Round(Deal(question_about("more black"), Deck.shuffled(edit rng)))
  for _ in 0..4 { round.turn_card() }
  lock_in(edit round, 0, red)
  for _ in 4..10 { round.turn_card() }
  expect verdict(round, 0) == "Unlucky."
}

// After seven cards, hearts is the most common suit in just half of the deals. It goes on to lose.
test "a buzz at exactly even odds isn't called a bad one" {
  hearts = 1
  var round = Round(Host(37).pick().deal)
  for _ in 0..7 { round.turn_card() }
  expect round.odds().deals[hearts] * 2 == round.odds().total()
  lock_in(edit round, 0, hearts)
  for _ in 7..10 { round.turn_card() }
  expect verdict(round, 0) == "A coin toss."
}
