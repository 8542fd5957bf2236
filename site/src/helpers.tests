// What the page tests share.
//
// Tests always get the same random numbers. So the first question is "When will the second face
// card turn up?", about 8♣ Q♠ K♥ 7♥ 4♠ 9♠ 2♦ 6♠ 7♦ J♣.
import json
import test_tabs { BrowserTab, css, open_tab, wait }
import ./rules/cards { Card }
import ./rules/helpers as rule_helpers
import ./rules/host { Host }
import ./rules/players { resident }
import ./rules/rounds { Seat }
import ./seeds { Seed, Seeds }

// The names of the cards that are face up.
pub fn face_up(tab: BrowserTab) -> List<Text> {
  List.filled_by(
    tab.count(css(".hand .card-face")),
    at => tab.name_of(css(".hand li:nth-child({at + 1}) .card-face")),
  )
}

// The keys that each item of a list shows.
pub fn keys_in(tab: BrowserTab, list: Str) -> List<Text> {
  List.filled_by(
    tab.count(css("{list} li")),
    at => tab.texts(css("{list} li:nth-child({at + 1}) kbd kbd")).join(""),
  )
}

// Checks that a replay's graph has these cards, which are written as in "A♠ 10♥".
pub fn expect_replayed_cards(tab: BrowserTab, cards: Str) {
  for at, card in rule_helpers.parse_cards(cards) {
    expect tab.name_of(css(".axis li:nth-child({at + 2}) .card-face")) == card.name()
  }
}

// The page is muted, since sound would move the test to a real browser, which is much slower.
pub fn open_page() -> BrowserTab {
  tab = open_tab("/")
  tab.store(:local, "muted", "true")
  tab
}

// One person plays the Hare, the Fox and the Owl. The first card turns after 5.5 seconds.
pub fn start_game() -> BrowserTab {
  tab = open_page()
  deal(tab)
  tab
}

pub fn start_without_doubts() -> BrowserTab {
  tab = open_page()
  tab.click("Allow doubts")
  deal(tab)
  tab
}

// The lobby, with people in just these seats.
pub fn seat_people(seats: [Seat]) -> BrowserTab {
  tab = open_page()
  if not seats.has(0) { tab.click("Let Tortoise play") }
  for seat in seats {
    if seat != 0 { tab.click("Take {resident(seat).title}'s seat") }
  }

  tab
}

// The lobby, with people who have the widest name that's allowed.
pub fn seat_widest_names(seats: [Seat]) -> BrowserTab {
  tab = seat_people(seats)
  for seat in seats { tab.type("Name for seat {seat + 1}", "W".repeat(14)) }
  tab
}

// This is spelled out, so that a change to what's saved fails a test.
pub fn saved_as(texts: List<Text>) -> Text { "\{\"texts\":{json.encode(texts)}}" }

// The lobby, in a browser that remembers `eight_recent`.
pub fn open_with_recent(people: [Seat] = [0]) -> BrowserTab {
  tab = seat_people(people)
  tab.store(:local, "recent", saved_as(rule_helpers.eight_recent))
  tab.reload()
  tab
}

pub fn press_keys(tab: BrowserTab, keys: Str) {
  for key in keys.words() { tab.press(key) }
}

// The table takes no moves for this long after it appears.
pub const settling_time = 500ms

pub fn deal(tab: BrowserTab) {
  tab.click("Deal the cards")
  wait(settling_time)
}

pub fn quit(tab: BrowserTab) {
  for control in ["Pause", "Quit this game", "End the game"] { tab.click(control) }
}

pub data NoSeeds {}

pub NoSeeds is Seeds {
  fn next(self) -> Seed { panic("the test didn't choose a seed") }
}

pub fn deal_with(tab: BrowserTab, seed: Seed) {
  Seeds.next.answer_next(seed)
  deal(tab)
}

// Forgets the recent questions first, so that the host holds none back.
pub fn deal_afresh(tab: BrowserTab, seed: Seed) {
  tab.store(:local, "recent", none)
  deal_with(tab, seed)
}

pub fn play_again(tab: BrowserTab, seed: Seed) {
  Seeds.next.answer_next(seed)
  tab.click("Play again")
}

// A seed whose shuffle puts a question with these words first, and one with `then` second.
pub fn seed_for(words: Str, then: Str = "") -> Seed {
  for number in 0..5000 {
    waiting = Host(number).waiting
    if waiting[0].text.contains(words) and waiting[1].text.contains(then) { return Seed { number } }
  }

  panic("no game begins with those questions")
}

// A first question, and the cards that it's about.
pub data Hand { question: Text, cards: List<Card> }

// The only face card is the second card, so "It won't" is right.
pub const one_face_hand = Hand {
  question: "When will the second face card turn up?",
  cards: rule_helpers.parse_cards("8♣ Q♠ 7♥ 4♠ 9♠ 2♦ 6♠ 7♦ 3♣ 5♥"),
}

// The second and third cards are face cards, so "By card 5" is right.
pub const early_faces_hand = Hand {
  question: "When will the second face card turn up?",
  cards: rule_helpers.parse_cards("8♣ Q♠ K♥ 7♥ 4♠ 9♠ 2♦ 6♠ 7♦ J♣"),
}

// "Black" is right.
pub const color_hand = Hand {
  question: "Will there be more black cards, or more red?",
  cards: rule_helpers.parse_cards("2♥ 5♠ 9♣ K♦ 7♥ 3♠ J♣ 4♦ 8♠ Q♠"),
}

pub fn seed_with(hand: Hand, then: Str = "") -> Seed {
  Seed { ..seed_for(hand.question, then: then), stacked: hand.cards }
}

// The test has to say `with Seeds = NoSeeds {}`.
pub fn start_hand(people: [Seat], hand: Hand) -> BrowserTab {
  tab = seat_people(people)
  deal_with(tab, seed_with(hand))
  tab
}

// This returns before any rival has reacted to the card.
pub fn wait_for_card(tab: BrowserTab, turned: Int) {
  while tab.count(css(".hand .turned")) < turned { wait(250ms) }
}

// Says which of these elements overlap, or run off the side of a window of this width.
pub fn clashes(tab: BrowserTab, selector: Str, width: F64) -> List<Text> {
  boxes = tab.bounding_boxes(css(selector)).filter(box => box.width > 0.0)
  var found = List<Text>()
  for at, box in boxes {
    if box.x < 0.0 or box.x + box.width > width { found.push("{at} is off the side") }
    for earlier, other in boxes[..at] {
      across = min(box.x + box.width, other.x + other.width) - max(box.x, other.x)
      down = min(box.y + box.height, other.y + other.height) - max(box.y, other.y)

      // Boxes that only touch may share a pixel.
      if min(across, down) > 1.0 { found.push("{at} is on {earlier}, at {box.x}, {box.y}") }
    }
  }

  found
}

pub fn question_shown(tab: BrowserTab) -> Text { tab.texts(css(".stage h2"))[0] }

// Goes from the first question to the final scores. `play` is given each question's number, and has
// to wait for its replay.
pub fn play_to_final_scores(tab: BrowserTab, length: Int, play: fn(Int)) {
  for number in 1..=length {
    play(number)
    tab.click(if number < length { "Next question" } else { "Final scores" })
  }
}

// Presses nothing until the final scores, and returns the questions.
pub fn watch_game(tab: BrowserTab, length: Int) -> List<Text> {
  var asked = List<Text>()
  play_to_final_scores(tab, length, _ => {
    asked.push(question_shown(tab))
    wait(50s)
  })

  asked
}

// Plays four questions from the lobby, and presses these keys as the first ones are asked.
pub fn finish_game(tab: BrowserTab, keys: [Str]) {
  for control in ["4", "Brisk", "Deal the cards"] { tab.click(control) }
  play_to_final_scores(tab, 4, number => {
    wait(settling_time)
    expect tab.is_visible("Question {number} of 4")
    if keys.get(number - 1) is some(pressed) { press_keys(tab, pressed) }
    wait(32s)
  })
}

// Lets this many questions go by, to get to a later one.
pub fn sit_out(tab: BrowserTab, questions: Int) {
  for _ in 0..questions {
    wait(40s)
    tab.click("Next question")
    wait(settling_time)
  }
}
