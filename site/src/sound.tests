import test_tabs { open_tab, wait }
import ./helpers { deal }
import ./rules/helpers as round_helpers
import ./rules/rounds { Turn }

test "each thing that happens in a round has its own sound" {
  (answer, ending) = each((round_helpers.red, Cue.won), (round_helpers.tie, Cue.unclaimed))
  var round = round_helpers.color_round()
  round.start_turn(Turn { seat: 2 })
  expect latest_cue(round) == :buzz(2)
  round.choose(answer)
  expect latest_cue(round) == :locked_in
  round.turn_card()
  expect latest_cue(round) == :card(1)
  for _ in 1..10 { round.turn_card() }
  expect latest_cue(round) == ending
}

test "a question plays through with sound, and muting is remembered" with test_tabs {
  set_time_limit(120s)
  tab = open_tab("/")
  deal(tab)
  wait(30s)
  expect tab.is_visible("Next question") and tab.browser_messages() == []
  tab.click("Turn sound off")
  tab.reload()
  deal(tab)
  expect tab.is_visible("Turn sound on")
}
