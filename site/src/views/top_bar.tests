import test_tabs { css, role, wait }
import ../helpers { settling_time, start_game }

with test_tabs

test "a double click on Quit only asks, and the turn goes on with no time lost" {
  set_time_limit(120s)
  tab = start_game()
  tab.press("q")
  tab.click("Pause")
  tab.double_click("Quit this game")
  wait(1m)
  expect tab.is_visible("End this game?") and tab.is_focused("Keep playing")
  expect not tab.is_visible(css(".hand, .unseen"))
  tab.press("escape")
  wait(1m)
  expect not tab.is_visible("End this game?")
  tab.click("Resume")
  wait(settling_time + 950ms)
  expect tab.is_visible("Player 1, pick your answer!") and tab.texts(role(:timer)) == ["6"]
}
