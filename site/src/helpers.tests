// What the page tests share.
//
// Tests always get the same random numbers. So the first question is "When will the second face
// card turn up?", about 8♣ Q♠ K♥ 7♥ 4♠ 9♠ 2♦ 6♠ 7♦ J♣.
import test_tabs { BrowserTab, css, open_tab, wait }
import ./rules/host { Host }
import ./rules/players { resident }
import ./rules/rounds { Seat }
import ./seeds { Seed, Seeds }

// The names of the cards that are face up.
pub fn face_up(tab: BrowserTab) -> List<Text> {
  List.filled_by(
    tab.count(css(".hand .card-face")),
    at => tab.name_of(css(".hand li:nth-child({at + 1}) .card-face")),
  )
}

// The page is muted, since sound would move the test to a real browser, which is much slower.
pub fn open_page() -> BrowserTab {
  tab = open_tab("/")
  tab.store(:local, "muted", "true")
  tab
}

// One person plays the Hare, the Fox and the Owl. The first card turns after 5.5 seconds.
pub fn start_game() -> BrowserTab {
  tab = open_page()
  deal(tab)
  tab
}

// The lobby, with people in just these seats.
pub fn seat_people(seats: [Seat]) -> BrowserTab {
  tab = open_page()
  if not seats.has(0) { tab.click("Let Tortoise play") }
  for seat in seats {
    if seat != 0 { tab.click("Take {resident(seat).title}'s seat") }
  }

  tab
}

pub fn press_keys(tab: BrowserTab, keys: Str) {
  for key in keys.words() { tab.press(key) }
}

// The table takes no moves for this long after it appears.
pub const settling_time = 500ms

pub fn deal(tab: BrowserTab) {
  tab.click("Deal the cards")
  wait(settling_time)
}

pub fn quit(tab: BrowserTab) {
  for control in ["Pause", "Quit this game", "End the game"] { tab.click(control) }
}

pub data NoSeeds {}

pub NoSeeds is Seeds {
  fn next(self) -> Seed { panic("the test didn't choose a seed") }
}

pub fn deal_with(tab: BrowserTab, seed: Seed) {
  Seeds.next.answer_next(seed)
  deal(tab)
}

// A seed whose first question has these words.
pub fn seed_for(words: Str) -> Seed {
  var number = 0
  while not Host(number).waiting[0].text.contains(words) { number += 1 }
  Seed { number }
}

// Plays four questions, and presses these keys as the first ones are asked.
pub fn finish_game(tab: BrowserTab, keys: [Str]) {
  tab.click("4")
  tab.click("Brisk")
  tab.click("Deal the cards")
  for at in 0..4 {
    wait(settling_time)
    expect tab.is_visible("Question {at + 1} of 4")
    if keys.get(at) is some(pressed) { press_keys(tab, pressed) }
    wait(32s)
    tab.click(if at < 3 { "Next question" } else { "Final scores" })
  }
}
