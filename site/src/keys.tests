import random
import test_tabs { css, wait }
import ./helpers {
  NoSeeds, deal, deal_with, one_face_hand, press_keys, seat_people, seed_for, start_game,
  start_hand,
}
import ./seeds { Seeds }

// Each seat's buzzer, and then its keys for the five answers.
const rows = ["q12345", "zxcvbn", "mghjkl", "p67890"]
const doubt_keys = "wduo"

const suit_question = "Which suit will be most common?"
const suit_answers = ["Spades", "Hearts", "Diamonds", "Clubs", "A tie"]

fn heard(code: Str, key: Str, shift: Bool = false) -> Keys? {
  shortcuts.keys_of(as_meant(KeyEvent { code, key, shift }))
}

test "each of the game's keys works, whatever sign or other alphabet it types" (
  typed: Char,
  shift: Bool,
) {
  if typed is 'a'..='z' | 'A'..='Z' | '0'..='9' { return }
  for key in (rows.join("") + doubt_keys).chars {
    code = if key.is_digit() { "Digit{key}" } else { "Key" + "{key}".upper_ascii() }
    expect heard(code, "{typed}", shift: shift) == "{key}"
  }
}

test "the keys work on French, Russian and Greek keyboards" {
  expect heard("Digit2", "é") == "2" and heard("KeyZ", "я") == "z" and heard("KeyQ", ";") == "q"
}

test "a Latin letter or a digit is taken at its word, wherever its key is" {
  expect heard("KeyA", "q") == "q" and heard("KeyQ", "a") == "a"
  expect heard("KeyY", "Z", shift: true) == "z" and heard("KeyZ", "Y", shift: true) == "y"
  expect heard("Numpad3", "3") == "3" and heard("Digit2", "7", shift: true) == "7"
}

test "arrows and the browser's shortcuts aren't taken for answers" {
  expect heard("Numpad2", "ArrowDown") == "down"
  expect shortcuts.keys_of(as_meant(KeyEvent { code: "Digit1", key: "1", ctrl: true })) == "mod+1"
}

test "the loser of a race to buzz doesn't answer for the winner" with test_tabs {
  tab = seat_people([0, 1])
  deal(tab)
  press_keys(tab, "q z c")
  wait(1s)
  expect tab.texts(css(".doing"))[..2] == ["Choosing…", "Watching"]
  tab.press("1")
  expect tab.texts(css(".doing"))[..2] == ["By card 5", "Watching"]
  expect tab.texts(css(".stake")) == ["±100"]

  // The 2 is Player 1's key, X's answer is taken, and there's no fifth answer for N.
  press_keys(tab, "z 2 x n")
  expect tab.texts(css(".doing"))[..2] == ["By card 5", "Choosing…"]
  expect tab.texts(css(".answer kbd")) == ["C", "V", "B"]
  tab.press("shift+c")
  expect tab.texts(css(".doing"))[..2] == ["By card 5", "Cards 6 to 7"]
}

// Who has the turn and each answer, going by whose hand each press came from.
type Model {
  turn: Seat? = none,
  is_doubt: Bool = false,
  held: [Int?; 4] = [none; 4],
  doubted: [Int?; 4] = [none; 4],
}

fn Model.buzz(edit self, seat: Seat, is_doubt: Bool = false) {
  if @turn is not none or @held[seat] is not none or @doubted[seat] is not none { return }
  if is_doubt and @held.all(answer => answer is none) { return }
  @turn = seat
  @is_doubt = is_doubt
}

fn Model.answer(edit self, seat: Seat, answer: Int) {
  if @turn != seat or @held.has(answer) != @is_doubt { return }
  if @is_doubt { @doubted[seat] = answer } else { @held[seat] = answer }
  @turn = none
}

fn Model.doing(self, seat: Seat) -> Text {
  if @held[seat] is some(answer) { return suit_answers[answer] }
  if @doubted[seat] is some(answer) { return "Doubts “{suit_answers[answer]}”" }
  if @turn == seat { "Choosing…" } else { "Watching" }
}

test "in a scramble for the keys, nobody answers for another" with test_tabs, Seeds = NoSeeds {} {
  people: List<Seat> = each([0, 1, 2, 3], [1, 3])
  var rng = random.new(each(0..4)), model = Model {}
  tab = seat_people(people)
  deal_with(tab, seed_for(suit_question))
  for _ in 0..50 {
    seat: Seat = rng.below(4)
    if rng.below(3) == 0 {
      tab.press(rows[seat][..1])
      if people.has(seat) { model.buzz(seat) }
    } else {
      answer = rng.below(5)
      tab.press(rows[seat][answer + 1..][..1])
      model.answer(seat, answer)
    }

    wait(50ms)
    expect tab.texts(css(".doing")) == all_seats.map(other => model.doing(other))
  }
}

test "in a scramble to doubt, each buzz keeps its kind" with test_tabs, Seeds = NoSeeds {} {
  set_time_limit(120s)
  var rng = random.new(each(0..4)), model = Model {}
  tab = seat_people(all_seats)
  deal_with(tab, seed_for(suit_question))
  for _ in 0..80 {
    // Half of the presses are by whoever has the turn, so that the turns come to an end.
    seat: Seat = if rng.below(2) == 0 and model.turn is some(own) { own } else { rng.below(4) }
    match rng.below(8) {
      0 => {
        tab.press(rows[seat][..1])
        model.buzz(seat)
      }
      1 | 2 => {
        tab.press(doubt_keys[seat..][..1])
        model.buzz(seat, is_doubt: true)
      }
      else => {
        answer = rng.below(3)
        tab.press(rows[seat][answer + 1..][..1])
        model.answer(seat, answer)
      }
    }

    expect tab.texts(css(".doing")) == all_seats.map(other => model.doing(other))
  }

  expect model.doubted.any(answer => answer is not none)
}

test "no key but a seat's own counts in its turn, or later" with test_tabs, Seeds = NoSeeds {} {
  first = each(0..4)
  tab = seat_people(all_seats)
  deal_with(tab, seed_for(suit_question))
  for answer, seat in [first, (first + 1) % 4] {
    tab.press(rows[seat][..1])
    for other, row in rows {
      if other == seat { continue }
      for key in row.chars { tab.press("{key}") }
    }

    expect tab.texts(css(".doing"))[seat] == "Choosing…"
    tab.press(rows[seat][answer + 1..][..1])
    expect tab.texts(css(".doing"))[seat] == suit_answers[answer]
  }
}

test "with four people, an answer has no key until someone has buzzed" with test_tabs {
  tab = seat_people(all_seats)
  deal(tab)
  press_keys(tab, "1 x g 6")
  expect tab.texts(css(".doing")) == ["Watching"; 4] and tab.count(css(".answer kbd")) == 0
  press_keys(tab, "p 1 x g")
  expect tab.texts(css(".answer kbd")) == ["6", "7", "8", "9"]
  press_keys(tab, "9 m 8")
  expect tab.texts(css(".answer kbd")) == ["G", "H", "J"]
  tab.press("h")
  expect tab.texts(css(".doing")) == ["Watching", "Watching", "Cards 6 to 7", "It won't"]
}

test "each seat's fifth key takes the fifth answer" with test_tabs, Seeds = NoSeeds {} {
  (seat, keys) = each((0, "q 5"), (1, "z n"), (2, "m l"), (3, "p 0"), (3, "p )"))
  tab = seat_people(all_seats)
  deal_with(tab, seed_for(suit_question))
  press_keys(tab, keys)
  expect tab.texts(css(".doing"))[seat] == "A tie"
}

test "someone who plays alone has 1 to 5 from any seat, and needn't buzz" with test_tabs {
  seat = each(1..4)
  tab = seat_people([seat])
  deal(tab)
  expect tab.texts(css(".answer kbd")) == ["1", "2", "3", "4"]
  tab.press(rows[seat][2..3])
  expect tab.texts(css(".doing"))[seat] == "Watching"
  tab.press("2")
  expect tab.texts(css(".doing"))[seat] == "Cards 6 to 7" and tab.texts(css(".stake")) == ["±100"]
}

test "just after a pause, only the keys of whoever was choosing work" with test_tabs {
  tab = seat_people([0, 1])
  deal(tab)
  press_keys(tab, "z escape escape 1 c")
  expect tab.texts(css(".doing"))[..2] == ["Watching", "Cards 6 to 7"]
}

test "a rival's key and a number with no answer do nothing" with test_tabs {
  tab = start_game()
  tab.press("z")
  tab.press("5")
  expect tab.texts(css(".doing")) == ["Watching", "Watching", "Watching", "Watching"]
}

test "a key that's held down during a rival's turn doesn't buzz when that ends" with test_tabs {
  tab = start_game()
  wait(11s)
  tab.key_down("q")
  wait(1s)
  tab.key_repeat("q")
  expect tab.texts(css(".doing"))[..2] == ["Watching", "By card 5"]
}

test "someone who leans on Shift doesn't silence the keys" with test_tabs {
  tab = start_game()
  tab.key_down("shift")
  tab.press("q")
  expect tab.is_visible("Player 1, pick your answer!")
}

test "someone who leans on Shift doesn't keep a player from answering" with test_tabs {
  tab = start_game()
  tab.press("q")
  tab.key_down("shift")
  tab.press("!")
  expect tab.texts(css(".doing"))[0] == "By card 5"
}

test "a doubt key works under Shift, but not when it's held down from before"
    with test_tabs, Seeds = NoSeeds {} {
  tab = start_hand([0, 1], one_face_hand)
  tab.key_down("d")
  press_keys(tab, "q 1")
  tab.key_repeat("d")
  expect tab.texts(css(".doing"))[1] == "Watching"
  tab.key_up("d")
  press_keys(tab, "shift+d shift+x")
  expect tab.texts(css(".doing"))[1] == "Doubts “By card 5”"
}
