import ../rules/helpers { black, color_round, red, tie }

test "a buzz is judged by its chance, and by whether it won" {
  (turned, answer, expected) = each(
    (0, red, "Lucky!"),
    (1, black, "Against the odds."),
    (6, red, "Well judged."),
    (9, red, "A sure thing."),
    (9, tie, "No hope."),
  )
  var round = color_round()
  for _ in 0..turned { round.turn_card() }
  round.buzz(0)
  round.choose(answer)
  round.buzz(1)
  round.choose(none)
  for _ in turned..10 { round.turn_card() }
  expect verdict(round, 0) == expected and verdict(round, 1) == "Too slow."
}
