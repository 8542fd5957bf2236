// The page mustn't give away a hidden card. So these tests play twin games, which have the same
// question and the same first cards but different answers, and compare all that's drawn.
import random
import test_tabs { BrowserTab, css, wait }
import ../helpers {
  NoSeeds, deal_afresh, face_up, press_keys, quit, seat_people, seed_for, settling_time, sit_out,
  start_game, wait_for_card,
}
import ../rules/cards { Card, Deck, all_cards }
import ../rules/deals { suits_fresh_deck }
import ../rules/helpers as rule_helpers
import ../rules/host { Host }
import ../rules/questions { Question, all_questions }
import ../rules/rounds { Seat, all_seats }
import ../seeds { Seed, Seeds }

with test_tabs

// Two games that open with this question, and have just their first `shared` cards in common.
fn find_twins(question: Question, shared: Int) -> (Seed, Seed) {
  seed = seed_for(question.text)
  var rng = random.new(0)
  loop {
    a = Deck.shuffled(edit rng).cards
    b = a[..shared] + a[shared..].reversed()
    if answer_to(question, a) != answer_to(question, b) {
      return (Seed { ..seed, stacked: a }, Seed { ..seed, stacked: b })
    }
  }
}

fn answer_to(question: Question, cards: [Card]) -> Int {
  question.rule.judge(question.groups_of(cards[..10]))
}

// The chances are on show, so that they're compared too.
fn open_table(people: [Seat]) -> BrowserTab {
  tab = seat_people(people)
  for control in ["Brisk", "Show the chances as we play"] { tab.click(control) }
  tab
}

// The screen at every half second, until the first card that the twins don't share. One person
// buzzes, pauses and answers along the way.
fn film(tab: BrowserTab, seed: Seed, shared: Int) -> List<Text> {
  deal_afresh(tab, seed)
  var frames = List<Text>()
  while tab.count(css(".hand .turned")) <= shared {
    frames.push(tab.screen())
    match frames.size {
      10 => tab.press("q")
      11 | 12 => tab.press("escape")
      14 => tab.press("1")
      else => {}
    }

    wait(500ms)
  }

  expect face_up(tab) == seed.stacked[..=shared].map(card => card.name())
  quit(tab)
  frames
}

test "for every question, twins show the same things at the same times" with Seeds = NoSeeds {} {
  set_time_limit(960s)
  shared = each(4, 9)
  tab = open_table([0, 3])
  var frames = List<Text>()
  for question in all_questions.filter(suits_fresh_deck) {
    (first, second) = find_twins(question, shared)
    shown = film(tab, first, shared)
    expect shown == film(tab, second, shared)
    frames.extend(shown)
  }

  for words in [
    "Hare buzzes!", "Fox buzzes!", "Player 1, pick your answer!", "Paused", "±90", "Hare doubts!",
    "Fox doubts!", "Doubted by", "Others",
  ] {
    expect frames.any(frame => frame.contains(words))
  }
}

// The commonest come first, since each one that's tried is a question to the browser.
const tags = "span path div rect svg li kbd circle text b p button g ellipse line polygon ul ol"
  + " em dl dt dd h1 h2 header footer section dialog main"

// A selector for the element at `path`, with its tag and the attributes that could mark it out.
fn describe(tab: BrowserTab, path: Str) -> Text {
  tag = tags.words().list().first_where(name => tab.count(css("{path}:is({name})")) == 1)
    else panic("add the tag at {path} to `tags`")
  marks = ["class", "style", "title"].map(name => match tab.attribute(css(path), name) {
    some(value) => "[{name}='{value}']"
    none => ":not([{name}])"
  })

  "{path}:is({tag})" + marks.join("")
}

// Describes each element at or under `path`. To save time, it keeps an `earlier` line that fits.
fn markup(tab: BrowserTab, path: Str, earlier: [Text] = []) -> List<Text> {
  kept = earlier.first_where(line => line.starts_with("{path}:is(") and tab.count(css(line)) == 1)
  var lines: List<Text> = [kept else describe(tab, path)]
  for child in 1..=tab.count(css("{path} > *")) {
    lines.append(markup(tab, "{path} > :nth-child({child})", earlier: earlier))
  }

  lines
}

// One person takes an answer that's right in just one of the games.
fn markup_at_fourth_card(tab: BrowserTab, seed: Seed, answer: Int) -> List<Text> {
  deal_afresh(tab, seed)
  for key in ["q", "{answer + 1}"] { tab.press(key) }
  wait_for_card(tab, 4)
  lines = markup(tab, "main")
  expect lines.size == 1 + tab.count(css("main *")) and tab.count(css(".card-face")) == 4
  quit(tab)
  lines
}

test "twins have the same elements, classes and styles" with Seeds = NoSeeds {} {
  set_time_limit(240s)
  question = rule_helpers.question_about(each("most common", "second face"))
  (first, second) = find_twins(question, 4)
  answer = answer_to(question, first.stacked)
  tab = open_table([0, 3])
  expect markup_at_fourth_card(tab, first, answer) == markup_at_fourth_card(tab, second, answer)
}

// All that's compared of a page at one moment.
data Look { screen: Text, markup: List<Text> }

// Reading markup is slow, so a twin's page is only asked whether it has the same.
fn expect_same(tab: BrowserTab, look: Look) {
  expect tab.screen() == look.screen and tab.count(css("main, main *")) == look.markup.size
  has_all = tab.count(css(look.markup.join(", "))) == look.markup.size
  missing = look.markup.filter(selector => not has_all and tab.count(css(selector)) == 0)
  expect missing == []
}

// At `buzz_at` cards, the person in the first seat buzzes, pauses and takes the second answer. A
// person in the second seat then doubts it.
data Sitting { question: Text, earlier_hands: Int, people: List<Seat>, buzz_at: Int? = none }

// A game whose deck gives the same earlier hands every time, and then this hand for the question.
fn Sitting.seed(self, hand: [Card]) -> Seed {
  spare = all_cards.filter(card => not two_hearts.has(card) and not more_hearts.has(card))
  stacked = spare.sorted_by(card => card.rank)[..10 * @earlier_hands] + hand
  for number in 0..1000 {
    var host = Host(number, stacked: stacked)
    for _ in 0..@earlier_hands { _ = host.pick() }
    next = host.pick().deal
    if next.question.text == @question and next.hand() == hand { return Seed { number, stacked } }
  }

  panic("the host won't ask that question of this deck")
}

// Plays until `last` cards of the hand are face up, and calls `look` at each card and each move.
fn Sitting.play(self, tab: BrowserTab, hand: [Card], last: Int, look: fn()) {
  deal_afresh(tab, @seed(hand))
  sit_out(tab, @earlier_hands)
  expect tab.is_visible(@question) and tab.count(css(".gone")) == 10 * @earlier_hands
  for turned in 0..=last {
    wait_for_card(tab, turned)
    expect face_up(tab) == hand[..turned].map(card => card.name())
    look()
    if turned != @buzz_at { continue }
    for keys in ["q", "escape", "escape 2"] {
      press_keys(tab, keys)
      wait(settling_time)
      look()
    }

    expect tab.texts(css(".holder")).has("Player 1")
    if not @people.has(1) { continue }
    for key in ["d", "c"] {
      tab.press(key)
      look()
    }

    expect tab.texts(css(".doubter")).has("Player 2")
  }

  quit(tab)
}

// At every place these have cards of different suits.
const two_hearts = rule_helpers.parse_cards("2♥ 5♠ 9♣ K♦ 7♥ 3♠ J♣ 4♦ 8♠ Q♠")
const more_hearts = rule_helpers.parse_cards("A♣ 3♦ 4♥ 6♠ 10♠ 5♦ 6♥ 2♣ J♥ Q♥")

// Each twin shares some of the first hand's cards, and then has the rest of the second's.
fn Sitting.compare_twins(self, shared_counts: [Int]) {
  tab = open_table(@people)
  var looks = List<Look>(), latest = List<Text>()
  @play(tab, two_hearts, 9, () => {
    latest = markup(tab, "main", earlier: latest)
    looks.push(Look { screen: tab.screen(), markup: latest })
  })

  question = rule_helpers.question_about(@question)
  for shared in shared_counts {
    twin = two_hearts[..shared] + more_hearts[shared..]
    expect answer_to(question, twin) != answer_to(question, two_hearts)
    var seen = 0
    @play(tab, twin, shared, () => {
      expect_same(tab, looks[seen])
      seen += 1
    })
  }
}

const hearts = "How many hearts will there be?"

test "at every card, nothing depends on the next card or on any later one" with Seeds = NoSeeds {} {
  set_time_limit(960s)
  sitting = Sitting { question: hearts, earlier_hands: each(0, 1), people: all_seats }
  sitting.compare_twins([9, 8, 7, 6, 5, 4, 3, 2, 1, 0])
}

test "on every deck, twins look the same through buzzes, doubts and a pause"
    with Seeds = NoSeeds {} {
  set_time_limit(960s)
  sitting = each(
    Sitting {
      question: "Which suit will be most common?",
      earlier_hands: 0,
      people: [0, 1],
      buzz_at: 7,
    },
    Sitting { question: hearts, earlier_hands: 2, people: [0], buzz_at: 2 },
    Sitting { question: hearts, earlier_hands: 3, people: [0, 1], buzz_at: 5 },
  )

  sitting.compare_twins([9])
}

// The answer has been certain since the third card. The Hare doubted it before any card, when it
// was 67.5% likely to be wrong, and the Fox after one, at 76.8%.
test "even after nine cards, nothing is marked right or wrong, and the tenth isn't drawn" {
  tab = start_game()
  tab.press("1")
  wait_for_card(tab, 9)
  expect tab.count(css(".right, .wrong, .gain, .loss")) == 0
    and tab.texts(css(".score")) == ["0"; 4]
  expect tab.count(css(".card-face")) == 9 and tab.count(css(".gone")) == 9
  expect tab.is_visible("Let's see how the cards fall.")
  wait(1200ms)
  expect tab.count(css(".right, .wrong, .gain, .loss")) == 7
  expect tab.texts(css(".gain, .loss")) == ["+100", "−50", "−45"]
}
