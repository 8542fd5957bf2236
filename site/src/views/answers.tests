import test_tabs { BrowserTab, css, wait }
import ../helpers { NoSeeds, deal, one_face_hand, press_keys, seat_people, start_game, start_hand }
import ../seeds { Seeds }

with test_tabs

const first_answer = ".answer:first-child"

fn start_with_two_people() -> BrowserTab {
  tab = seat_people([0, 1])
  deal(tab)
  tab
}

test "an answer can be tapped while a finger is still on the buzzer" {
  set_time_limit(120s)
  tab = start_with_two_people()
  tab.finger_down("Buzz for Player 1", 20.0, 20.0)
  tab.finger_down(css(first_answer), 40.0, 40.0, finger: 2)
  tab.finger_up(finger: 2)
  expect tab.texts(css(".doing"))[0] == "By card 5"
}

test "a tap takes its answer, wherever and whenever another finger lands" {
  set_time_limit(120s)
  elsewhere = each(css(".seats li:nth-child(2)"), css(".stage h2"))
  tab = start_with_two_people()
  tab.tap("Buzz for Player 1")
  for step in each("rest press", "press rest", "rest press leave").words() {
    match step {
      "press" => tab.finger_down(css(first_answer), 40.0, 40.0)
      "rest" => tab.finger_down(elsewhere, 20.0, 20.0, finger: 2)
      else => tab.finger_up(finger: 2)
    }
  }

  expect tab.texts(css(".doing"))[0] == "Choosing…"
  tab.finger_up()
  expect tab.texts(css(".doing"))[..2] == ["By card 5", "Watching"]
}

test "a finger that slides off, is interrupted or was there before the buzz picks nothing" {
  set_time_limit(120s)
  tab = start_with_two_people()
  steps = each("buzz press slide lift", "buzz press cancel", "rest press buzz lift")
  for step in steps.words() {
    match step {
      "buzz" => tab.press("q")
      "rest" => tab.finger_down(css(".stage h2"), 20.0, 20.0, finger: 2)
      "press" => tab.finger_down(css(".answers"), 40.0, 40.0)
      "slide" => tab.finger_move(css(first_answer), 40.0, -100.0)
      "cancel" => tab.cancel_touch()
      else => tab.finger_up()
    }
  }

  expect tab.texts(css(".doing"))[0] == "Choosing…"
}

test "a taken answer can be tapped while a finger is still on the Doubt button" {
  set_time_limit(120s)
  tab = start_with_two_people()
  press_keys(tab, "z x")
  tab.finger_down("Doubt for Player 1", 20.0, 20.0)
  tab.finger_down(css(first_answer), 40.0, 40.0, finger: 2)
  tab.finger_up(finger: 2)
  expect tab.texts(css(".doing"))[0] == "Doubts “By card 5”"
}

// The Hare takes the first answer after two cards.
test "alone, a finger that was on a taken answer before the doubt picks nothing" {
  set_time_limit(120s)
  tab = start_game()
  wait(12s)
  tab.finger_down(css(".stage h2"), 20.0, 20.0, finger: 2)
  tab.finger_down(css(".answers"), 40.0, 40.0)
  tab.press("w")
  tab.finger_up()
  expect tab.is_visible("Player 1, which answer do you doubt?")
}

test "a buzzer acts as it's pressed, and a tap answers for whoever has the turn"
    with Seeds = NoSeeds {} {
  set_time_limit(120s)
  tab = start_hand([0, 1], one_face_hand)
  tab.finger_down("Buzz for Player 2", 20.0, 20.0)
  tab.finger_move(css(".stage h2"), 20.0, 20.0)
  expect tab.is_visible("Player 2, pick your answer!")
  tab.finger_up()
  tab.tap(css(".seats li:first-child"))
  tab.tap(css(".answer-name", text: "It won't"))
  expect tab.texts(css(".doing"))[..2] == ["Watching", "It won't"]
  expect tab.texts(css(".holder")) == ["Player 2"] and tab.texts(css(".stake")) == ["±100"]
}
