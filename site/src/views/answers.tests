import test_tabs { BrowserTab, css }
import ../helpers { deal, open_page }

with test_tabs

const first_answer = ".answer:first-child"

fn start_with_two_people() -> BrowserTab {
  tab = open_page()
  tab.click("Take Hare's seat")
  deal(tab)
  tab
}

test "an answer can be tapped while a finger is still on the buzzer" {
  set_time_limit(120s)
  tab = start_with_two_people()
  tab.finger_down("Buzz for Player 1", 20.0, 20.0)
  tab.finger_down(css(first_answer), 40.0, 40.0, finger: 2)
  tab.finger_up(finger: 2)
  expect tab.texts(css(".doing"))[0] == "By card 5"
}
