// What the host says on the page about the questions that it skips.
import test_tabs { BrowserTab, css, wait }
import ./helpers {
  NoSeeds, deal_with, expect_replayed_cards, open_page, open_with_recent, play_again, seed_for,
  settling_time, watch_game,
}
import ./rules/rounds { all_seats }
import ./seeds { Seed, Seeds }

with test_tabs, Seeds = NoSeeds {}

// Seed 5's questions and cards, with `eight_recent` remembered, and what the host says before each.
const game_of_12 = [
  ("Which suit will be most common?", "9♦ 7♠ 10♥ 2♠ K♦ A♦ 2♥ J♣ Q♣ 3♥", "A fresh deck."),
  (
    "When will the fifth red card turn up?",
    "6♣ A♣ 10♠ 5♥ 10♣ 7♣ 8♣ J♠ 3♣ 6♥",
    "Same deck, down to 42 cards.",
  ),
  (
    "How long will the longest run of one color be?",
    "A♠ 5♦ 6♠ J♥ 4♠ Q♠ 3♦ 4♦ 9♣ 9♠",
    "Same deck, down to 32 cards. I skipped “Will there be more black cards, or more red?” since “Red” was already 54% likely.",
  ),
  (
    "How many face cards will there be?",
    "7♦ J♦ 8♦ 7♥ A♥ 5♣ K♠ K♥ 6♦ 9♥",
    "Same deck, down to 22 cards. I skipped “Will there be more spades, or more hearts?” since “Hearts” was already 70% likely.",
  ),
  ("From ace to 10, will more be odd or even?", "5♠ 8♣ 7♦ J♥ 9♠ 2♦ 8♠ 6♥ K♥ K♠", "A fresh deck."),
  (
    "How many times will the color change?",
    "4♣ 9♥ Q♣ 9♦ Q♥ K♦ 5♥ A♦ 2♠ 6♦",
    "Same deck, down to 42 cards.",
  ),
  (
    "Which face card will be most common?",
    "7♠ 4♦ 6♣ 8♦ 2♥ 3♠ 10♥ 3♦ 8♥ 2♣",
    "Same deck, down to 32 cards.",
  ),
  (
    "How many aces will there be?",
    "J♠ 4♠ A♥ 6♠ 5♣ 7♥ 10♠ 10♣ A♣ A♠",
    "Same deck, down to 22 cards. I skipped “Which color will be first to get three in a row?” since “Black” was already 72% likely. And 2 more like it.",
  ),
  (
    "Will there be more black cards, or more red?",
    "6♦ K♠ Q♥ K♥ 8♦ A♥ 3♦ 7♦ A♦ 2♥",
    "A fresh deck.",
  ),
  ("Which suit will be rarest?", "2♦ 6♣ 7♠ 4♦ 2♠ 2♣ 9♥ 5♣ A♣ 10♣", "Same deck, down to 42 cards."),
  (
    "When will the second face card turn up?",
    "9♣ J♦ 5♥ 3♣ 4♠ Q♦ 8♣ 10♥ J♥ 7♥",
    "Same deck, down to 32 cards. I skipped “How many cards will the biggest suit have?” since “Exactly 4” was already 51% likely. And 2 more like it.",
  ),
  (
    "How many hearts will there be?",
    "3♥ 4♥ 9♠ J♠ 5♦ 10♠ 4♣ 7♣ 5♠ Q♠",
    "Same deck, down to 22 cards.",
  ),
]

fn host_says(tab: BrowserTab) -> Text { tab.texts(css(".host"))[0] }

// Four people play, so that no rival's turn holds up a first card.
test "the host names each skipped question once, and allows time only for one that it names" {
  set_time_limit(240s)
  tab = open_with_recent(people: all_seats)
  for control in ["12", "Brisk"] { tab.click(control) }
  deal_with(tab, Seed { number: 5 })
  for (question, cards, note) in game_of_12 {
    expect tab.texts(css(".stage h2")) == [question] and host_says(tab) == note
    wait(if note.contains("skipped") { 6900ms } else { 4400ms })
    expect tab.count(css(".hand .turned")) == 0
    wait(200ms)
    expect tab.count(css(".hand .turned")) == 1
    wait(25s)
    expect_replayed_cards(tab, cards)
    tab.click(css(".replay button"))
    wait(settling_time)
  }
}

test "a new game names a skipped question again" {
  set_time_limit(120s)
  tab = open_page()
  tab.click("4")
  deal_with(tab, seed_for("red kings"))
  note = host_says(tab)
  expect note.contains("I skipped “How many red kings will there be?”")
  _ = watch_game(tab, 4)
  play_again(tab, seed_for("red kings"))
  expect host_says(tab) == note
}
