import test_tabs { BrowserTab, css, role, wait }
import ../helpers {
  NoSeeds, clashes, deal_with, finish_game, one_face_hand, open_page, play_to_final_scores,
  press_keys, seat_people, seat_widest_names, seed_with, settling_time, wait_for_card,
}
import ../keys { answer_keys }
import ../rules/host { Host }
import ../rules/rounds { all_seats }
import ../seeds { Seed, Seeds }

with test_tabs

// The person guesses right three times for 100, at 32.5%, 43% and 25.5%. The Owl wins 20 at
// 143 in 182, and the Hare loses 70 at 46.4%.
test "the results rank the players, and split each score into judgment and luck" {
  set_time_limit(120s)
  tab = open_page()
  tab.click("Allow doubts")
  finish_game(tab, ["1", "4", "1"])
  tab.press("enter")
  expect tab.is_visible("Player 1 wins!")
  expect tab.texts(css(".podium .name")) == ["Player 1", "Owl", "Fox", "Hare"]
  expect tab.texts(css(".podium .score")) == ["300", "20", "0", "−70"]
  expect tab.texts(css("td")).chunks(4).list().map(row => row.join(", ")) == [
    "Player 1, 3 of 3, −98, +398",
    "Owl, 1 of 1, +11, +9",
    "Fox, 0 of 0, 0, 0",
    "Hare, 0 of 1, −5, −65",
  ]
}

test "any question can be replayed from the results" {
  set_time_limit(120s)
  tab = open_page()
  finish_game(tab, [])
  tab.click("Question 4")
  expect tab.is_visible("The answer is “Exactly 5”. Owl wins 20.")

  // After four changes and a red card, 11 black cards and 3 red ones are unseen.
  expect tab.is_visible("Card 8: the 4 of hearts")
  expect tab.texts(css(".ways")) == ["0", "{3 * 2}", "{11 * 10 + 3 * 11}", "{11 * 3}"]
}

test "players who are level share the win" {
  set_time_limit(120s)
  tab = seat_people(all_seats)
  finish_game(tab, ["z x", "p 9"])
  expect tab.is_visible("Player 2 and Player 4 share the win!") and tab.count(css(".winner")) == 2
  tab.click("Change seats")
  finish_game(tab, [])
  expect tab.is_visible("It's a four-way tie!")
}

test "three who never buzz beat one who buzzed and gave no answer" with Seeds = NoSeeds {} {
  set_time_limit(120s)
  tab = seat_people(all_seats)
  tab.click("4")
  deal_with(tab, seed_with(one_face_hand))
  tab.press("q")
  play_to_final_scores(tab, 4, number => {
    wait(45s)
    if number == 1 {
      expect tab.texts(css(".verdicts li"))
        == ["Too slow. Player 1 buzzed before any card, and gave no answer."]
    }

    expect not tab.is_disabled("Pause")
  })

  expect tab.is_visible("Player 2, Player 3 and Player 4 share the win!")
  expect tab.texts(css(".podium .score")) == ["0", "0", "0", "−100"]
  expect tab.is_visible("Game over") and tab.is_disabled("Pause")
}

test "playing again starts from nothing" {
  set_time_limit(120s)
  tab = open_page()
  finish_game(tab, ["1"])
  tab.click("Play again")
  expect tab.texts(css(".score")) == ["0", "0", "0", "0"]
  expect tab.texts(css(".unseen p")) == ["52 cards unseen"]
}

test "a buzz with no answer is put down to judgment, and not to luck" {
  set_time_limit(120s)
  tab = open_page()
  finish_game(tab, ["q"])
  expect tab.texts(css("td"))[12..] == ["Player 1", "0 of 1", "−100", "0"]
}

test "the final scores count a doubt as a buzz, and judge it by its chance of winning"
    with Seeds = NoSeeds {} {
  set_time_limit(120s)
  tab = seat_people(all_seats)
  tab.click("4")
  deal_with(tab, seed_with(one_face_hand))
  wait_for_card(tab, 2)
  press_keys(tab, "q 1")
  wait_for_card(tab, 3)
  press_keys(tab, "d x u")
  play_to_final_scores(tab, 4, _ => wait(40s))
  expect tab.texts(css("td"))[..4] == ["Player 2", "1 of 1", "+7", "+28"]
  expect tab.texts(css("td"))[8..12] == ["Player 3", "0 of 1", "−35", "0"]
}

// The proofs don't rule out a panic, and only a page test runs the code that's shipped.
test "the longest game plays to its end, and each score is the sum of the stakes that were shown" {
  set_time_limit(240s)
  tab = open_page()
  for control in ["12", "Brisk", "Deal the cards"] { tab.click(control) }
  var asked = Set<Text>(), total = 0
  play_to_final_scores(tab, 12, _ => {
    wait(settling_time)
    tab.press("1")
    wait(25s)
    asked.add(tab.texts(css("h2"))[0])
    total += points_in(tab.texts(css(".stake"))[0])
    expect points_in(tab.texts(css(".score"))[0]) == total
  })

  expect asked.size == 12 and tab.count(role(:tab)) == 12
  row = tab.texts(css(".podium .name")).find("Player 1") else panic("not on the podium")
  expect points_in(tab.texts(css(".podium .score"))[row]) == total
}

fn points_in(text: Str) -> Int { text.replace("−", "-").to_int() else panic("not a number") }

test "the widest name doesn't push the results off a phone's screen" {
  set_time_limit(240s)
  tab = open_page()
  tab.resize(390, 740)
  tab.type("Name for seat 1", "W".repeat(14))
  finish_game(tab, ["1", "4", "1", "1"])
  expect tab.texts(css(".winner .name")) == ["W".repeat(14)]
  expect not tab.overflows_horizontally(css("html"))
}

test "all twelve replays are in view and can be picked, on a laptop and on a phone" {
  set_time_limit(480s)
  tab = seat_people(all_seats)
  tab.resize(1280, 800)
  expect not tab.overflows_horizontally(css("html"))
  for control in ["12", "Brisk", "Deal the cards"] { tab.click(control) }
  play_to_final_scores(tab, 12, _ => wait(30s))
  for width in [1280, 390] {
    tab.resize(width, 800)
    expect not tab.overflows_horizontally(css("html, [role=tablist]"))
    for number in 1..=12 {
      tab.click("Question {number}")
      expect tab.texts(css("[aria-selected=true]")) == ["Question {number}"]
    }
  }
}

// Says where a score is cut off, runs under its neighbor or is too small to read.
fn cut_scores(tab: BrowserTab, windows: [(Int, Int)]) -> List<Text> {
  var found = List<Text>()
  for (width, height) in windows {
    tab.resize(width, height)
    if tab.overflows_horizontally(css("html, .score, :has(> table)"))
        or tab.bounding_boxes(css(".score span")).any(box => box.height < 12.0)
        or not clashes(tab, ".score, .seats button, .temper", F64(width)).is_empty() {
      found.push("{width} × {height}")
    }
  }

  found
}

test "the lowest score of all is whole, on a desk and on the podium" {
  set_time_limit(480s)
  windows = [(320, 568), (360, 740), (390, 844), (701, 900), (768, 1024), (1280, 720)]
  tab = open_page()
  for control in ["12", "Brisk", "Deal the cards"] { tab.click(control) }
  play_to_final_scores(tab, 12, number => {
    wait(settling_time)
    tab.press("q")
    wait(45s)
    if number == 12 {
      expect tab.texts(css(".score"))[0] == "−1200"
      expect cut_scores(tab, windows) == []
    }
  })

  wait(4s)
  expect tab.texts(css(".podium .score"))[3] == "−1200"
  expect cut_scores(tab, windows) == []
}

// A score has least room just past each width at which the layout changes. The height sets the
// font.
const every_layout: List<(Int, Int)> = [320, 361, 661, 701, 901, 1100, 1920].flat_map(
  width => [375, 640, 1080].map(height => (width, height))
)

// Digits are all as wide as each other, so it's a score's length that matters.
test "scores of every length are whole, wherever they're shown and in any window"
    with Seeds = NoSeeds {} {
  set_time_limit(480s)
  tab = seat_widest_names(all_seats)
  for control in ["12", "Brisk"] { tab.click(control) }
  if each(false, true) { tab.click("Allow doubts") }
  deal_with(tab, Seed { number: 0 })
  var host = Host(0)
  play_to_final_scores(tab, 12, number => {
    if number > 1 { wait(settling_time) }
    right = host.pick().deal.right_answer()
    press_keys(tab, "q {right + 1} z {answer_keys([:person(""); 4], 1)[(right + 1) % 3]}")
    if number == 1 {
      wait_for_card(tab, 5)
      press_keys(tab, "m {answer_keys([:person(""); 4], 2)[(right + 2) % 3]}")
    }

    wait(30s)
    if number is 1 | 12 {
      expect tab.texts(css(".score")) == ["{100 * number}", "−{100 * number}", "−50", "0"]
      expect cut_scores(tab, every_layout) == []
    }
  })

  wait(4s)
  expect tab.texts(css(".podium .score")) == ["1200", "0", "−50", "−1200"]
  expect cut_scores(tab, every_layout) == []
}
