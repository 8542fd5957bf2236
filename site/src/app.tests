import test_tabs { css, role, wait }
import ./helpers {
  NoSeeds, deal_with, face_up, open_page, seed_for, start_game, start_without_doubts,
}
import ./rules/deals { suits_fresh_deck }
import ./rules/host { longest_game }
import ./rules/questions { all_questions }

with test_tabs

test "README.md's first question goes as it says, whichever that is" with Seeds = NoSeeds {} {
  set_time_limit(240s)
  question = all_questions.filter(suits_fresh_deck)[each(0..longest_game)]
  tab = open_page()
  deal_with(tab, seed_for(question.text))
  expect tab.texts(css(".name")) == ["Player 1", "Hare", "Fox", "Owl"]
  expect face_up(tab).is_empty() and tab.texts(css(".prize b")) == ["100"]
  wait(1s)
  tab.press("q")
  expect tab.is_visible("Player 1, pick your answer!")
  tab.press("1")
  expect tab.texts(css(".stake")) == ["±100"]
  wait(40s)
  is_right = tab.has_text(css(".outcome"), "The answer is “{question.label(0)}”.")
  expect tab.texts(css(".score"))[0] == if is_right { "100" } else { "−100" }
  expect tab.is_visible("Next question")
}

test "the cards turn one by one, and the prize falls with each" {
  tab = start_game()
  wait(5s)
  expect tab.is_visible("When will the second face card turn up?")
  expect face_up(tab).is_empty() and tab.texts(css(".prize b")) == ["100"]
  wait(1s)
  expect face_up(tab) == ["8 of clubs"] and tab.texts(css(".prize b")) == ["90"]
  wait(3s)
  expect face_up(tab) == ["8 of clubs", "queen of spades"]
  expect tab.texts(css(".prize b")) == ["80"] and tab.texts(css(".next text")) == ["80"]
}

test "a right answer wins the prize that was showing, once the last card is turned" {
  tab = start_without_doubts()
  wait(6s)
  tab.click(css(".answer-name", text: "By card 5"))
  expect tab.texts(css(".holder")) == ["Player 1"] and tab.texts(css(".stake")) == ["±90"]
  expect tab.texts(css(".score")) == ["0", "0", "0", "0"] and tab.count(css(".right")) == 0
  wait(14s)
  expect tab.texts(css(".right .answer-name")) == ["By card 5"]
  expect tab.is_visible("The answer is “By card 5”. Player 1 wins 90.")
  expect tab.texts(css(".score")) == ["90", "0", "0", "0"]
}

test "a wrong answer loses the prize, and can't be swapped for another" {
  tab = start_game()
  tab.press("4")
  tab.press("q")
  tab.press("1")
  expect tab.texts(css(".doing"))[0] == "It won't" and tab.is_disabled("Buzz for Player 1")
  wait(20s)
  expect tab.texts(css(".score"))[0] == "−100"
}

test "someone who waits loses the answer to a rival" {
  tab = start_game()
  wait(11s)
  expect tab.is_visible("Hare buzzes!")
  tab.press("1")
  wait(1s)
  tab.press("1")
  expect tab.texts(css(".doing")) == ["Watching", "By card 5", "Watching", "Watching"]
  wait(20s)
  expect tab.texts(css(".score")) == ["0", "80", "0", "0"]
}

test "a buzz stops the cards for six seconds, and costs the prize if no answer follows" {
  tab = start_game()
  if each(true, false) { tab.press(each("q", "Q")) } else { tab.click("Buzz for Player 1") }
  expect tab.is_visible("Player 1, pick your answer!") and tab.texts(role(:timer)) == ["6"]
  wait(5900ms)
  expect tab.texts(role(:timer)) == ["1"] and face_up(tab).is_empty()
  wait(30s)
  expect tab.texts(css(".doing"))[0] == "Ran out of time" and tab.texts(css(".score"))[0] == "−100"
}

test "the chart of unseen cards loses just those that are face up" {
  tab = start_game()
  wait(9s)
  expect tab.texts(css(".unseen p")) == ["50 cards unseen"]
  expect tab.texts(css(".unseen li:first-child .gone")) == ["Q"]
  expect tab.texts(css(".unseen li:last-child .gone")) == ["8"] and tab.count(css(".gone")) == 2
  expect tab.is_visible("Face cards so far: 1")
}

// The second question asks which face card is most common, and its hand begins 9♥ K♠ 9♣.
test "each side shows its own count, and cards that don't count are dimmed" {
  tab = start_game()
  wait(30s)
  tab.click("Next question")
  wait(13s)
  expect tab.texts(css(".answer .so-far")) == ["0 so far", "0 so far", "1 so far"]
  expect tab.texts(css(".dim text")) == ["9", "9"]
}
