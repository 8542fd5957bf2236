// The page mustn't give away a hidden card. So these tests play twin games, which have the same
// question and the same first cards but different answers, and compare all that's drawn.
import random
import test_tabs { BrowserTab, css, wait }
import ../helpers { NoSeeds, deal, deal_with, face_up, open_page, quit, seed_for }
import ../rules/cards { Card, Deck }
import ../rules/deals { suits_fresh_deck }
import ../rules/helpers as rule_helpers
import ../rules/questions { Question, all_questions }
import ../seeds { Seed, Seeds }

with test_tabs

// Two games that open with this question, and have just their first `shared` cards in common.
fn find_twins(question: Question, shared: Int) -> (Seed, Seed) {
  seed = seed_for(question.text)
  var rng = random.new(0)
  loop {
    a = Deck.shuffled(edit rng).cards
    b = a[..shared] + a[shared..].reversed()
    if answer_to(question, a) != answer_to(question, b) {
      return (Seed { ..seed, stacked: a }, Seed { ..seed, stacked: b })
    }
  }
}

fn answer_to(question: Question, cards: [Card]) -> Int {
  question.rule.judge(question.groups_of(cards[..10]))
}

// Two people play the Hare and the Fox, with the chances on show.
fn open_table() -> BrowserTab {
  tab = open_page()
  for control in ["Take Owl's seat", "Brisk", "Show the chances as we play"] { tab.click(control) }
  tab
}

// The screen at every half second, until the first card that the twins don't share. One person
// buzzes, pauses and answers along the way.
fn film(tab: BrowserTab, seed: Seed, shared: Int) -> List<Text> {
  deal_with(tab, seed)
  var frames = List<Text>()
  while tab.count(css(".hand .turned")) <= shared {
    frames.push(tab.screen())
    match frames.size {
      10 => tab.press("q")
      11 | 12 => tab.press("escape")
      14 => tab.press("1")
      else => {}
    }

    wait(500ms)
  }

  expect face_up(tab) == seed.stacked[..=shared].map(card => card.name())
  quit(tab)
  frames
}

test "for every question, twins show the same things at the same times" with Seeds = NoSeeds {} {
  set_time_limit(960s)
  shared = each(4, 9)
  tab = open_table()
  var frames = List<Text>()
  for question in all_questions.filter(suits_fresh_deck) {
    (first, second) = find_twins(question, shared)
    shown = film(tab, first, shared)
    expect shown == film(tab, second, shared)
    frames.extend(shown)
  }

  for words in ["Hare buzzes!", "Fox buzzes!", "Player 1, pick your answer!", "Paused", "±90"] {
    expect frames.any(frame => frame.contains(words))
  }
}

// Every element at or under `path`, with the attributes that could mark it out.
fn markup(tab: BrowserTab, path: Str) -> List<Text> {
  values = ["class", "style", "title"].map(name => tab.attribute(css(path), name) else "")
  var lines: List<Text> = ["{path}: {values.join(", ")}"]
  for child in 1..=tab.count(css("{path} > *")) {
    lines.append(markup(tab, "{path} > :nth-child({child})"))
  }

  lines
}

// One person takes an answer that's right in just one of the games.
fn markup_at_fourth_card(tab: BrowserTab, seed: Seed, answer: Int) -> List<Text> {
  deal_with(tab, seed)
  for key in ["q", "{answer + 1}"] { tab.press(key) }
  while tab.count(css(".hand .turned")) < 4 { wait(500ms) }
  lines = markup(tab, "main")
  expect lines.size == 1 + tab.count(css("main *")) and tab.count(css(".card-face")) == 4
  quit(tab)
  lines
}

test "twins have the same elements, classes and styles" with Seeds = NoSeeds {} {
  set_time_limit(240s)
  question = rule_helpers.question_about(each("most common", "second face"))
  (first, second) = find_twins(question, 4)
  answer = answer_to(question, first.stacked)
  tab = open_table()
  expect markup_at_fourth_card(tab, first, answer) == markup_at_fourth_card(tab, second, answer)
}

// The answer has been certain since the third card.
test "even after nine cards, nothing is marked right or wrong, and the tenth isn't drawn" {
  tab = open_page()
  deal(tab)
  tab.press("1")
  while tab.count(css(".hand .turned")) < 9 { wait(500ms) }
  expect tab.count(css(".right, .wrong, .gain, .loss")) == 0
    and tab.texts(css(".score")) == ["0"; 4]
  expect tab.count(css(".card-face")) == 9 and tab.count(css(".gone")) == 9
  expect tab.is_visible("Let's see how the cards fall.")
  wait(1200ms)
  expect tab.count(css(".right, .wrong, .gain, .loss")) == 5
}
