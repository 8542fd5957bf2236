import test_tabs { css, role, wait }
import ../helpers { deal, seat_people, settling_time, start_game }
import ../rules/rounds { all_seats }

with test_tabs

test "a double click on Quit only asks, and the turn goes on with no time lost" {
  set_time_limit(120s)
  tab = start_game()
  tab.press("q")
  tab.click("Pause")
  tab.double_click("Quit this game")
  wait(1m)
  expect tab.is_visible("End this game?") and tab.is_focused("Keep playing")
  expect not tab.is_visible(css(".hand, .unseen"))
  tab.press("escape")
  wait(1m)
  expect not tab.is_visible("End this game?")
  tab.click("Resume")
  wait(settling_time + 950ms)
  expect tab.is_visible("Player 1, pick your answer!") and tab.texts(role(:timer)) == ["6"]
}

// The pause is taller with more people, which moves its buttons.
test "two clicks on one spot of the pause never end a game, on any screen" {
  set_time_limit(240s)
  tab = seat_people(all_seats[..each(0, 1, 2, 4)])
  deal(tab)
  tab.click("Pause")
  for (width, height) in [(320, 600), (390, 740), (844, 390), (1280, 800)] {
    tab.resize(width, height)
    for across in [0.1, 0.5, 0.9] {
      wait(1s)
      quit = tab.bounding_box("Quit this game")
      tab.point_at("Quit this game", quit.width * across, quit.height / 2.0)
      for _ in 0..2 {
        tab.pointer_down()
        tab.pointer_up()
        wait(300ms)
      }

      expect tab.count(css(".stage")) == 1
      if not tab.is_visible("End this game?") { tab.click("Quit this game") }
      expect not tab.bounding_box("End the game").overlaps(quit)
      tab.press("escape")
    }
  }
}

test "no key that's pressed again and again on Quit ends a game" {
  key = each("enter", "space")
  tab = start_game()
  tab.click("Pause")
  tab.focus("Quit this game")
  for _ in 0..4 {
    tab.press(key)
    expect tab.count(css(".stage")) == 1
  }
}

test "declining goes back to the pause, and no further even if its key is held" {
  tab = start_game()
  for control in ["Pause", "Quit this game"] { tab.click(control) }
  match each("click", "escape", "enter") {
    "click" => tab.click("Keep playing")
    held => {
      tab.key_down(held)
      for _ in 0..3 { tab.key_repeat(held) }
    }
  }

  wait(1m)
  expect tab.is_focused("Resume") and not tab.is_visible(css(".hand, .unseen"))
}

test "a double click on Keep playing goes back to the pause" {
  set_time_limit(120s)
  tab = seat_people(all_seats[..each(0, 1, 2)])
  deal(tab)
  for control in ["Pause", "Quit this game"] { tab.click(control) }
  tab.double_click("Keep playing")
  expect tab.is_visible("Resume")
}

test "End the game leads to the lobby, and the next game's table isn't covered" {
  tab = start_game()
  for control in ["Pause", "Quit this game"] { tab.click(control) }
  if each(true, false) { tab.click("End the game") } else { tab.press_in("End the game", "enter") }
  tab.click("Deal the cards")
  expect tab.is_visible(css(".hand"))
  tab.press("escape")
  expect tab.is_visible("Resume")
}

test "Pause can be clicked again while the table is still covered" {
  set_time_limit(120s)
  tab = start_game()
  for key in ["escape", "escape"] { tab.press(key) }
  wait(400ms)
  pause = tab.bounding_box("Pause")
  tab.point_at(css("html"), pause.x + pause.width / 2.0, pause.y + pause.height / 2.0)
  tab.pointer_down()
  tab.pointer_up()
  expect tab.is_visible("Resume")
}
