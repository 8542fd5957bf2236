// Doubts as they're played on the page.
import test_tabs { BrowserTab, css, role, wait }
import ./helpers {
  Hand, NoSeeds, color_hand, deal_with, early_faces_hand, face_up, one_face_hand, press_keys, quit,
  seat_people, seed_with, start_hand, wait_for_card,
}
import ./rules/rounds { all_seats }
import ./seeds { Seeds }

with test_tabs, Seeds = NoSeeds {}

const doubts_first = "Doubts “By card 5”"

fn doing(tab: BrowserTab) -> List<Text> { tab.texts(css(".doing")) }
fn shown_keys(tab: BrowserTab) -> List<Text> { tab.texts(css(".answer kbd")) }

fn press_after(tab: BrowserTab, turned: Int, keys: Str) {
  wait_for_card(tab, turned)
  press_keys(tab, keys)
}

// Plays the first question out.
fn points(tab: BrowserTab) -> Text {
  wait(45s)
  tab.texts(css(".score")).join(" ")
}

// What the host says of each turn until this card is face up.
fn turns_until(tab: BrowserTab, turned: Int) -> List<Text> {
  var said = List<Text>()
  while tab.count(css(".hand .turned")) < turned {
    for words in tab.texts(css(".buzzed p")) {
      if not said.has(words) { said.push(words) }
    }

    wait(250ms)
  }

  said
}

test "two people doubt an answer, and each has only the one buzz" {
  tab = start_hand(all_seats, one_face_hand)
  tab.press("w")
  expect doing(tab) == ["Watching"; 4]
  press_after(tab, 2, "q 1")
  press_after(tab, 3, "d")
  expect tab.is_visible("Player 2, which answer do you doubt?") and tab.texts(role(:timer)) == ["6"]
  expect shown_keys(tab) == ["X"] and tab.count(css(".answer:first-child kbd")) == 1
  press_keys(tab, "c 1")
  expect doing(tab)[1] == "Choosing…"
  tab.press("x")
  expect doing(tab)[1] == doubts_first and tab.texts(css(".stake")) == ["±80", "±35"]
  press_after(tab, 4, "u g w z d")
  expect doing(tab) == ["By card 5", doubts_first, doubts_first, "Watching"]
  expect tab.texts(css(".answer:first-child .doubter")) == ["Player 2", "Player 3"]
  expect tab.texts(css(".holder")) == ["Player 1"] and tab.count(css(".doubters")) == 1
  press_after(tab, 8, "p 6 9")
  expect doing(tab)[3] == "It won't"
  expect points(tab) == "−80 35 30 20"
  expect tab.texts(css(".verdicts li"))[1]
    == "Well judged. Player 2 doubted “By card 5” after card 3, when it stood at 40%."
  expect tab.count(css(".buzz-mark")) == 2 and tab.count(css(".doubt-mark")) == 2
  expect tab.is_visible("The answer is “It won't”. Player 4 wins 20.")
}

test "a doubt of the right answer loses, and so does a doubt of none" {
  tab = start_hand(all_seats, early_faces_hand)
  press_keys(tab, "q 1")
  press_after(tab, 1, "d x")
  press_after(tab, 2, "u g")
  press_after(tab, 3, "o")
  wait(5950ms)
  expect doing(tab)[3] == "Choosing…" and face_up(tab).size == 3
  wait(100ms)
  expect doing(tab)[3] == "Ran out of time"
  expect points(tab) == "100 −45 −40 −35"
  expect tab.texts(css(".verdicts b")) == ["Lucky!", "Unlucky.", "Against the odds.", "Too slow."]
  expect tab.is_visible("Too slow. Player 4 doubted after card 3, and picked no answer.")
}

test "with every answer taken, the cards keep their pace for a doubt" {
  tab = start_hand(all_seats, color_hand)
  press_keys(tab, "q 1 z c m j p")
  expect doing(tab) == ["Black", "Red", "A tie", "Watching"]
  expect tab.is_visible("Every answer is taken, but you can doubt one.")
  wait(2500ms)
  for turned in 0..9 {
    wait(2950ms)
    expect tab.count(css(".hand .turned")) == turned
    wait(50ms)
    expect tab.count(css(".hand .turned")) == turned + 1
  }

  press_keys(tab, "o 7")
  expect doing(tab)[3] == "Doubts “Red”"
  expect points(tab) == "100 −100 −100 5"
  expect tab.texts(css(".verdicts b"))[3] == "A sure thing."
}

test "each rival doubts at its own limit" {
  tab = start_hand([0], one_face_hand)
  press_after(tab, 2, "1")
  expect turns_until(tab, 4) == []
  expect turns_until(tab, 5) == ["Fox doubts!", "Hare doubts!"]
  expect turns_until(tab, 6) == ["Owl doubts!"]
  expect points(tab) == "−80 30 30 25"
}

test "a rival takes a free answer that it likes, in place of a doubt" {
  tab = start_hand([0], early_faces_hand)
  press_after(tab, 2, "4")
  expect turns_until(tab, 3) == ["Owl doubts!", "Fox doubts!", "Hare buzzes!"]
  expect points(tab) == "−80 80 40 40"
}

// After two cards both taken answers are over the Owl's limit, at 16% and 11%.
test "a rival doubts the least likely of the answers that are over its limit" {
  tab = start_hand([0, 1], one_face_hand)
  press_keys(tab, "q 3 z b")
  expect doing(tab)[..2] == ["Cards 8 to 10", "It won't"]
  expect points(tab) == "−100 100 50 −40"
  expect tab.texts(css(".verdicts li"))[2..] == [
    "Well judged. Fox doubted “Cards 8 to 10” before any card, when it stood at 22%.",
    "Unlucky. Owl doubted “It won't” after card 2, when it stood at 11%.",
  ]
  tab.type("Cards turned", "2")
  expect tab.texts(css(".chance"))[2..] == ["16%", "11%"]
}

test "of two answers that are equally likely, a rival doubts the first listed, not the first taken" {
  tab = start_hand([0, 2, 3], Hand {
    ..one_face_hand,
    question: "Which face card will be most common?",
  })

  press_keys(tab, "q 2 m g")
  expect doing(tab) == ["Queens", "Watching", "Jacks", "Watching"]
  expect points(tab) == "100 50 −100 0"
  expect tab.texts(css(".verdicts li"))[2..]
    == ["Well judged. Hare doubted “Jacks” before any card, when it stood at 20%."]
}

test "someone who plays alone has to press their own seat's doubt key first" {
  tab = start_hand([2], one_face_hand)
  press_after(tab, 3, "1 w")
  expect doing(tab) == ["Watching", "By card 5", "Watching", "Watching"]
  expect shown_keys(tab) == ["2", "3", "4"]
  press_keys(tab, "u 2")
  expect doing(tab)[2] == "Choosing…" and shown_keys(tab) == ["1"]
  tab.press("1")
  expect doing(tab)[2] == doubts_first
  expect turns_until(tab, 5) == []
  expect turns_until(tab, 6) == ["Tortoise doubts!", "Owl doubts!"]
  expect points(tab) == "25 −80 35 25"
}

test "four rivals doubt, unless doubts are off" {
  (is_on, expected) = each((true, "25 −80 30 25"), (false, "0 −80 −30 10"))
  tab = seat_people([])
  if not is_on { tab.click("Allow doubts") }
  deal_with(tab, seed_with(one_face_hand))
  expect points(tab) == expected
}

test "with doubts off, a doubt key does nothing, and the choice is remembered" {
  tab = seat_people([2])
  tab.click("Allow doubts")
  deal_with(tab, seed_with(one_face_hand))
  press_after(tab, 3, "u 1")
  expect doing(tab) == ["Watching", "By card 5", "Watching", "Watching"]
  expect tab.texts(css(".totals dd")) == ["11", "38"]
  expect not tab.screen().lower_ascii().contains("doubt")
  tab.press("escape")
  expect not tab.screen().lower_ascii().contains("doubt")
  tab.click("Resume")
  quit(tab)
  tab.reload()
  expect not tab.is_checked("Allow doubts")
}

test "a Doubt button works when a doubt is allowed, and then only a taken answer can be clicked" {
  tab = start_hand([0, 1, 3], one_face_hand)
  expect tab.texts(css(".doubt")).map(text => text.words().list().join(" "))
    == ["Doubt W", "Doubt D", "Doubt O"]
  expect tab.count(css(".doubt:enabled")) == 0
  press_keys(tab, "q 1")
  expect tab.is_disabled("Doubt for Player 1") and tab.count(css(".answer:enabled")) == 0
  tab.click("Doubt for Player 2")
  expect tab.count(css(".seats button:enabled")) == 0
  expect tab.texts(css(".answer:enabled .answer-name")) == ["By card 5"]
  tab.click(css(".answer-name", text: "By card 5"))
  expect doing(tab)[1] == doubts_first and tab.texts(css(".stake")) == ["±100", "±50"]
}
