import random
import test_tabs { BrowserTab, css, role, wait }
import ./helpers {
  NoSeeds, deal, face_up, finish_game, one_face_hand, open_page, press_keys, quit, seat_people,
  settling_time, start_game, start_hand, wait_for_card,
}
import ./rules/rounds { all_seats }

with test_tabs

test "a pause stops the cards and the keys, and play goes on from the same moment" {
  tab = start_game()
  wait(5s)
  match each("key", "button", "another tab") {
    "key" => tab.press("escape")
    "button" => tab.click("Pause")
    else => {
      tab.hide()
      wait(1m)
      tab.show()
    }
  }

  tab.press("1")
  wait(1m)
  tab.click("Resume")
  wait(settling_time + 400ms)
  expect face_up(tab).is_empty() and tab.texts(css(".doing"))[0] == "Watching"
  wait(200ms)
  expect face_up(tab) == ["8 of clubs"]
}

test "holding Esc down leaves the game paused" {
  tab = start_game()
  tab.key_down("escape")
  tab.key_repeat("escape")
  tab.key_up("escape")
  wait(1m)
  expect tab.is_visible("Resume") and tab.count(css(".hand .card-face")) == 0
}

test "a key that's held down does no more than a single press" {
  tab = start_game()
  wait(each(0s, 30s))
  if each(false, true) { tab.focus("Pause") }
  if each(false, true) { tab.press("escape") }
  held = each("enter", "escape", "q", "1")
  tab.key_down(held)
  shown = tab.screen()
  for _ in 0..3 {
    tab.key_repeat(held)
    expect tab.screen() == shown
  }
}

// Tabbing past the last control takes the focus out of the window, which stays in view.
test "a window that loses the focus pauses the game" {
  set_time_limit(120s)
  tab = start_game()

  // Only Chromium's window can lose the focus, and asking about layout moves the test there.
  _ = tab.bounding_box(css(".page"))
  tab.focus("Buzz for Player 1")
  expect not tab.is_visible("Resume")
  tab.press("tab")
  wait(1m)
  expect tab.is_visible("Resume") and tab.count(css(".hand .card-face")) == 0
  tab.click("Resume")
  wait(settling_time + 6s)
  expect face_up(tab) == ["8 of clubs"]
}

test "leaving the lobby or a replay pauses nothing, since no cards are turning" {
  tab = open_page()
  tab.hide()
  tab.show()
  deal(tab)
  wait(30s)
  tab.hide()
  tab.show()
  expect tab.is_visible("Next question") and not tab.is_visible("Resume")
}

test "a pause in the middle of choosing keeps the turn, and the time that was left" {
  tab = start_game()
  tab.press("q")
  wait(4100ms)
  tab.press("escape")
  tab.press("1")
  wait(1m)
  tab.press("escape")
  wait(settling_time)
  expect tab.texts(role(:timer)) == ["2"]
  tab.press("3")
  expect tab.texts(css(".doing"))[0] == "Cards 8 to 10"
}

test "someone who was choosing can answer as soon as the pause ends" {
  tab = start_game()
  for key in ["q", "escape", "escape", "3"] { tab.press(key) }
  wait(7s)
  expect tab.texts(css(".doing"))[0] == "Cards 8 to 10"
}

test "however play resumes, a key works whenever the page asks for an answer" {
  tab = start_game()
  for key in ["q", "escape", each("escape", "enter")] { tab.press(key) }
  wait(each(50ms, settling_time - 50ms, settling_time, settling_time + 5900ms))
  expect tab.is_visible("Player 1, pick your answer!")
  tab.press("2")
  expect tab.texts(css(".doing"))[0] == "Cards 6 to 7"
}

test "nobody can doubt in a pause or just after one, but a doubter can pick by key at once"
    with Seeds = NoSeeds {} {
  tab = start_hand([0, 1], one_face_hand)
  press_keys(tab, "q 1 escape d escape d")
  wait(settling_time)
  expect tab.texts(css(".doing"))[1] == "Watching"
  tab.press("d")
  wait(4100ms)
  press_keys(tab, "escape x")
  expect tab.texts(css("dialog dt, dialog dd")) == ["By card 5", "X", "Pause or resume", "Esc"]
  wait(1m)
  tab.press("escape")
  expect tab.texts(role(:timer)) == ["2"] and not tab.is_visible(css(".totals"))
  press_keys(tab, "c x")
  expect tab.texts(css(".doing"))[1] == "Doubts “By card 5”"
}

// Whether anything shows that a player could study.
fn is_table_in_view(tab: BrowserTab) -> Bool {
  tab.is_visible(css(".hand *, .unseen *, .answer, .so-far"))
}

test "fifteen pauses buy no look at the cards" {
  tab = start_game()
  tab.press("q")
  for _ in 0..15 {
    press_keys(tab, "escape escape")
    expect not is_table_in_view(tab)
    wait(400ms)
    expect not is_table_in_view(tab)
  }

  wait(100ms)
  expect tab.is_visible(css(".hand")) and tab.is_visible(css(".unseen"))
  expect tab.texts(role(:timer)) == ["6"]
  wait(1s)
  expect tab.texts(role(:timer)) == ["5"]
}

// A small window lays the table out differently, with the chart below the seats.
test "on a phone too, only the prompt shows until the clock runs again" with Seeds = NoSeeds {} {
  set_time_limit(120s)
  (width, height) = each((360, 640), (667, 375))
  tab = start_hand(all_seats, one_face_hand)
  tab.resize(width, height)

  // Asking about layout moves the test to Chromium.
  _ = tab.bounding_box(css(".page"))
  wait_for_card(tab, 2)
  press_keys(tab, "q escape escape")
  wait(400ms)
  expect tab.is_visible("Player 1, pick your answer!")
  expect not tab.is_visible(one_face_hand.question) and not is_table_in_view(tab)
  wait(100ms)
  expect tab.is_visible(one_face_hand.question) and tab.is_visible(css(".answer"))
  expect tab.is_visible(css(".hand")) and tab.is_visible(css(".unseen"))
  expect tab.texts(role(:timer)) == ["6"]
}

// A turn lasts 6 seconds, and the first card 5.5. Either ends at the next tick after that.
test "however the pauses fall, the table is in view for just the time that the clock allows" {
  set_time_limit(120s)
  (keys, allowed, under_way) = each(("q", 6s, role(:timer)), ("", 5500ms, css(".next:first-child")))
  var rng = random.new(each(0..2)), in_view = 0s
  step = 20ms
  tab = start_game()
  press_keys(tab, keys)
  while not is_table_in_view(tab) or tab.is_visible(under_way) {
    if rng.below(25) == 0 { press_keys(tab, "escape escape") }
    if is_table_in_view(tab) { in_view += step }
    wait(step)
  }

  expect allowed <= in_view < allowed + tick + step
}

test "someone who was choosing can answer by key while the table is still covered" {
  tab = start_game()
  press_keys(tab, "q escape escape")
  wait(200ms)
  tab.press("1")
  expect tab.texts(css(".doing"))[0] == "By card 5" and not is_table_in_view(tab)
}

test "a replay and a new question appear at once, even just after a pause" {
  tab = start_game()
  wait(30s)
  press_keys(tab, "escape escape")
  expect tab.is_visible("Next question")
  tab.click("Next question")
  expect tab.is_visible(css(".hand")) and tab.is_visible(css(".unseen"))
  press_keys(tab, "escape escape")
  expect not is_table_in_view(tab)
}

test "whoever ends a pause gets no head start on the buzzers" {
  tab = start_game()
  for key in ["escape", "escape", each("q", "1")] { tab.press(key) }
  expect tab.texts(css(".doing"))[0] == "Watching"
}

test "the second half of a double click on Resume doesn't pick an answer" {
  tab = start_game()
  answer = tab.bounding_box(css(".answer-name", text: "It won't"))
  for key in ["q", "escape"] { tab.press(key) }
  tab.click("Resume")
  wait(200ms)
  tab.point_at(css("html"), answer.x, answer.y)
  tab.pointer_down()
  tab.pointer_up()
  wait(1s)
  expect tab.texts(css(".doing"))[0] == "Choosing…"
}

test "a reload asks before it ends a game" {
  tab = start_game()
  tab.press("1")
  wait(30s)
  tab.reload()
  expect tab.browser_messages() == ["Leave site?"]
}

test "a reload asks nothing once a game has been quit or finished" {
  set_time_limit(120s)
  tab = start_game()
  quit(tab)
  if each(false, true) { finish_game(tab, []) }
  tab.reload()
  expect tab.browser_messages() == []
}

test "quitting leaves nothing behind for the next game" {
  tab = start_game()
  tab.press("q")
  quit(tab)
  deal(tab)
  expect tab.texts(css(".doing"))[0] == "Watching"
  wait(12s)
  expect not face_up(tab).is_empty()
}

test "the second half of a double click on the deal button doesn't pick an answer" {
  tab = open_page()
  tab.click("Deal the cards")
  wait(200ms)
  tab.click(css(".answer-name", text: "It won't"))
  expect tab.texts(css(".doing"))[0] == "Watching"
}

test "keys still work after a click on a button that's then disabled" {
  tab = seat_people([0, 1])
  deal(tab)
  tab.click("Buzz for Player 1")
  tab.click(css(".answer-name", text: "It won't"))
  wait(100ms)
  for key in ["z", "x"] { tab.press(key) }
  expect tab.texts(css(".doing"))[..2] == ["It won't", "By card 5"]
}

test "clicking and typing at random never breaks the page" {
  set_time_limit(120s)
  tab = start_game()
  for _ in 0..8 {
    tab.run_random_steps(10)
    wait(15s)
  }
}
