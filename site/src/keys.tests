import test_tabs { css, wait }
import ./helpers { deal, press_keys, seat_people }

fn heard(code: Str, key: Str, shift: Bool = false) -> Keys? {
  shortcuts.keys_of(as_meant(KeyEvent { code, key, shift }))
}

test "each of the game's keys works, whatever sign or other alphabet it types" (
  typed: Char,
  shift: Bool,
) {
  if typed is 'a'..='z' | 'A'..='Z' | '0'..='9' { return }
  for seat in all_seats {
    expect heard("Key{buzz_key(seat).upper_ascii()}", "{typed}", shift: shift) == buzz_key(seat)
  }

  for answer in 0..5 {
    expect heard("Digit{answer + 1}", "{typed}", shift: shift) == answer_key(answer)
  }
}

test "the keys work on French, Russian and Greek keyboards" {
  expect heard("Digit2", "é") == "2" and heard("KeyZ", "я") == "z" and heard("KeyQ", ";") == "q"
}

test "a Latin letter or a digit is taken at its word, wherever its key is" {
  expect heard("KeyA", "q") == "q" and heard("KeyQ", "a") == "a"
  expect heard("KeyY", "Z", shift: true) == "z" and heard("KeyZ", "Y", shift: true) == "y"
  expect heard("Numpad3", "3") == "3" and heard("Digit2", "7", shift: true) == "7"
}

test "arrows and the browser's shortcuts aren't taken for answers" {
  expect heard("Numpad2", "ArrowDown") == "down"
  expect shortcuts.keys_of(as_meant(KeyEvent { code: "Digit1", key: "1", ctrl: true })) == "mod+1"
}

test "the loser of a race to buzz doesn't answer for the winner" with test_tabs {
  tab = seat_people([0, 1])
  deal(tab)
  press_keys(tab, "q z c")
  wait(1s)
  expect tab.texts(css(".doing"))[..2] == ["Choosing…", "Watching"]
  tab.press("1")
  expect tab.texts(css(".doing"))[..2] == ["By card 5", "Watching"]
  expect tab.texts(css(".stake")) == ["±100"]

  // The 2 is Player 1's key, X's answer is taken, and there's no fifth answer for N.
  press_keys(tab, "z 2 x n")
  expect tab.texts(css(".doing"))[..2] == ["By card 5", "Choosing…"]
  expect tab.texts(css(".answer kbd")) == ["C", "V", "B"]
  tab.press("shift+c")
  expect tab.texts(css(".doing"))[..2] == ["By card 5", "Cards 6 to 7"]
}
