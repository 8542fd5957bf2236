fn heard(code: Str, key: Str, shift: Bool = false) -> Keys? {
  shortcuts.keys_of(as_meant(KeyEvent { code, key, shift }))
}

test "each of the game's keys works, whatever sign or other alphabet it types" (
  typed: Char,
  shift: Bool,
) {
  if typed is 'a'..='z' | 'A'..='Z' | '0'..='9' { return }
  for seat in all_seats {
    expect heard("Key{buzz_key(seat).upper_ascii()}", "{typed}", shift: shift) == buzz_key(seat)
  }

  for answer in 0..5 {
    expect heard("Digit{answer + 1}", "{typed}", shift: shift) == answer_key(answer)
  }
}

test "the keys work on French, Russian and Greek keyboards" {
  expect heard("Digit2", "é") == "2" and heard("KeyZ", "я") == "z" and heard("KeyQ", ";") == "q"
}

test "a Latin letter or a digit is taken at its word, wherever its key is" {
  expect heard("KeyA", "q") == "q" and heard("KeyQ", "a") == "a"
  expect heard("KeyY", "Z", shift: true) == "z" and heard("KeyZ", "Y", shift: true) == "y"
  expect heard("Numpad3", "3") == "3" and heard("Digit2", "7", shift: true) == "7"
}

test "arrows and the browser's shortcuts aren't taken for answers" {
  expect heard("Numpad2", "ArrowDown") == "down"
  expect shortcuts.keys_of(as_meant(KeyEvent { code: "Digit1", key: "1", ctrl: true })) == "mod+1"
}
