import test_tabs { css }
import ../helpers { deal, keys_in, seat_people }
import ../rules/rounds { all_seats }

with test_tabs

test "the lobby, the table and the pause give each person's keys" {
  tab = seat_people(all_seats)
  expect keys_in(tab, ".chairs") == ["QW12345", "ZDXCVBN", "MUGHJKL", "PO67890"]
  deal(tab)
  expect tab.texts(css(".buzzer")) == ["Q", "Z", "M", "P"]
  expect keys_in(tab, ".seats") == ["12345", "XCVBN", "GHJKL", "67890"]
  tab.press("escape")
  expect tab.texts(css(".people b")) == ["Player 1", "Player 2", "Player 3", "Player 4"]
  expect keys_in(tab, ".people") == ["QW12345", "ZDXCVBN", "MUGHJKL", "PO67890"]
}

test "someone who's left alone is shown 1 to 5, and a rival no keys" {
  tab = seat_people([0, 2])
  expect keys_in(tab, ".chairs") == ["QW12345", "", "MUGHJKL", ""]
  tab.click("Let Tortoise play")
  expect keys_in(tab, ".chairs") == ["", "", "MU12345", ""]
  deal(tab)
  expect keys_in(tab, ".seats") == ["", "", "12345", ""]
  tab.press("escape")
  expect tab.texts(css(".people b")) == ["Player 3"] and keys_in(tab, ".people") == ["MU12345"]
}

test "with doubts off, no doubt key is given, and there's no Doubt button" {
  tab = seat_people([0, 2])
  tab.click("Allow doubts")
  expect keys_in(tab, ".chairs") == ["Q12345", "", "MGHJKL", ""]
  deal(tab)
  expect tab.texts(css(".seats button")) == ["Q", "M"]
  tab.press("escape")
  expect keys_in(tab, ".people") == ["Q12345", "MGHJKL"]
}

test "a pause in someone's turn gives their key for each answer" {
  tab = seat_people([0, 1])
  deal(tab)
  for key in ["z", "escape"] { tab.press(key) }
  expect tab.texts(css("dialog dt"))
    == ["By card 5", "Cards 6 to 7", "Cards 8 to 10", "It won't", "Pause or resume"]
  expect tab.texts(css("dialog dd")) == ["X", "C", "V", "B", "Esc"]
}
