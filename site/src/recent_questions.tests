// Recent questions as the page holds them back.
import test_tabs { BrowserTab, css, role, wait }
import ./helpers {
  NoSeeds, deal_with, expect_replayed_cards, face_up, open_page, open_with_recent, play_again,
  play_to_final_scores, question_shown, quit, saved_as, seed_for, watch_game,
}
import ./rules/helpers as rule_helpers { eight_recent }
import ./rules/questions { all_questions }
import ./seeds { Seed, Seeds }

with test_tabs, Seeds = NoSeeds {}

// Each of these three hands leaves a deck that suits most questions, so the host always has one to
// ask that isn't held back.
const balanced_deck = rule_helpers.parse_cards(
  "8♣ Q♠ 7♥ 4♠ 9♠ 2♦ 6♠ 7♦ 3♣ 5♥ K♥ 2♠ A♦ 10♣ 6♥ J♣ 9♦ 5♣ 3♥ 8♠ Q♦ 4♣ 10♥ A♠ 7♣ 8♦ K♠ 2♥ 6♣ 5♦"
)

const hearts = eight_recent[0]

const other_nine =
  all_questions.map(question => question.text).filter(text => not eight_recent.has(text))

fn remembers(tab: BrowserTab, texts: List<Text>) -> Bool {
  tab.stored(:local, "recent") == saved_as(texts)
}

// Each game has the same shuffle, which would otherwise bring the same questions.
test "playing again holds back the last game's questions, and then the last two games'" {
  set_time_limit(240s)
  number = each(0, 1)
  tab = open_page()
  tab.click("4")
  deal_with(tab, Seed { number })
  first = watch_game(tab, 4)
  play_again(tab, Seed { number, stacked: balanced_deck })
  second = watch_game(tab, 4)
  expect second.all(text => not first.has(text)) and remembers(tab, first + second)
  play_again(tab, Seed { number })
  expect not (first + second).has(question_shown(tab))
}

test "a question is held back to the end of the game, even once it's forgotten" {
  set_time_limit(120s)
  tab = open_with_recent()
  tab.click("4")
  deal_with(tab, Seed { ..seed_for(hearts), stacked: balanced_deck })
  expect remembers(tab, eight_recent[1..] + [question_shown(tab)])
  asked = watch_game(tab, 4)
  expect asked.all(text => other_nine.has(text)) and remembers(tab, eight_recent[4..] + asked)
  for replay in ["Question 2", "Question 1"] { tab.click(replay) }
  expect tab.texts(css(".replay h2")) == asked[..1] and remembers(tab, eight_recent[4..] + asked)
}

test "whichever question a shuffle puts first opens the game, unless it's remembered" {
  set_time_limit(120s)
  tab = open_page()
  for text in other_nine + eight_recent {
    tab.store(:local, "recent", saved_as(eight_recent))
    deal_with(tab, seed_for(text))
    expect if eight_recent.has(text) {
      other_nine.has(question_shown(tab))
    } else {
      question_shown(tab) == text
    }

    quit(tab)
  }
}

test "a question counts once it's dealt, even if the game is quit or the page reloaded" {
  set_time_limit(240s)
  is_quit = each(true, false)
  tab = open_page()
  for text in eight_recent + other_nine[..1] {
    tab.store(:local, "recent", saved_as(eight_recent))
    deal_with(tab, seed_for(other_nine[0]))
    expect question_shown(tab) == other_nine[0] and face_up(tab).is_empty()
    if is_quit { quit(tab) }
    tab.reload()
    deal_with(tab, seed_for(text))
    allowed = if text == hearts { eight_recent[..1] } else { eight_recent[..1] + other_nine[1..] }
    expect allowed.has(question_shown(tab))
    quit(tab)
  }
}

test "seats and options neither free a question, nor change when one is remembered" {
  tab = open_with_recent()
  for control in ["Take Fox's seat", "Brisk", "Allow doubts"] { tab.click(control) }
  chosen = tab.stored(:local, "setup")
  deal_with(tab, seed_for(hearts))
  expect other_nine.has(question_shown(tab))
  wait(40s)
  tab.click("Next question")
  tab.reload()
  expect tab.stored(:local, "setup") == chosen and tab.stored(:local, "muted") == "true"
  expect tab.is_visible("Let Fox play") and not tab.is_checked("Allow doubts")
  expect tab.texts(css("[aria-pressed=true]")) == ["Brisk", "8"]
}

// Seed 7's first questions and cards, when nothing is held back.
const plain_game = [
  ("When will the fifth red card turn up?", "A♣ 10♣ 3♠ 8♥ Q♦ 6♣ 7♥ A♠ 10♠ K♦"),
  ("Will there be more black cards, or more red?", "A♦ 10♥ J♠ 9♣ 7♣ 10♦ K♥ 8♦ K♣ Q♣"),
  ("Which color will be first to get three in a row?", "5♥ 4♥ 3♣ 3♥ 5♠ 5♣ J♦ 2♣ 3♦ 2♦"),
  ("Which face card will be most common?", "9♥ Q♠ 2♥ 6♦ 9♦ 4♦ 4♣ 4♠ 6♥ J♣"),
  ("From ace to 10, will more be odd or even?", "J♣ 8♦ 6♣ 3♦ 10♣ 6♠ J♦ 5♦ A♠ 2♥"),
]

const two_people_at_gentle =
  `{"chairs":[{"is_person":true,"name":"Ada"},{"is_person":true,"name":""},`
    + `{"is_person":false,"name":""},{"is_person":false,"name":""}],`
    + `"pace":"gentle","length":"medium","shows_chances":false,"allows_doubts":true}`

fn deal_plain_game(recent: Str?) -> BrowserTab {
  tab = open_page()
  tab.store(:local, "setup", two_people_at_gentle)
  tab.store(:local, "recent", recent)
  tab.reload()
  expect tab.texts(css("[aria-pressed=true]")) == ["Gentle", "8"]
  deal_with(tab, Seed { number: 7 })
  expect tab.texts(css(".name")) == ["Ada", "Player 2", "Fox", "Owl"]
  tab
}

test "with no questions remembered, or nonsense, the shuffle alone decides the game" {
  set_time_limit(240s)
  tab = deal_plain_game(each(none, some("nonsense")))
  for (text, cards) in plain_game {
    expect question_shown(tab) == text
    wait(70s)
    expect_replayed_cards(tab, cards)
    tab.click("Next question")
  }

  expect tab.stored(:local, "setup") == two_people_at_gentle
}

test "what can't be read holds nothing back, and gives way to the first question" {
  set_time_limit(120s)
  first = plain_game[0].0
  nonsense = each(
    "nonsense",
    "",
    "null",
    "[1, 2]",
    "\{}",
    `{"texts":[7]}`,
    saved_as([first, first]),
    saved_as(eight_recent + [first]),
  )
  tab = deal_plain_game(nonsense)
  expect question_shown(tab) == first and remembers(tab, [first])
  expect tab.stored(:local, "setup") == two_people_at_gentle
}

test "a question that the host skips isn't remembered" {
  tab = open_page()
  deal_with(tab, seed_for("red kings"))
  expect tab.has_text(css(".host"), "I skipped “How many red kings will there be?”")
  expect remembers(tab, [question_shown(tab)])
}

test "two tabs share the questions, and neither undoes the other's questions or options" {
  set_time_limit(120s)
  tab = open_page()
  other = open_page()
  tab.click("4")
  deal_with(tab, Seed { number: 7 })
  var asked = List<Text>(), theirs = "", chosen = tab.stored(:local, "setup")
  play_to_final_scores(tab, 4, _ => {
    expect tab.stored(:local, "setup") == chosen
    asked.push(question_shown(tab))
    wait(40s)
    other.click("Brisk")
    deal_with(other, Seed { number: 7 })
    expect not asked.has(question_shown(other))
    theirs = question_shown(other)
    quit(other)
    chosen = other.stored(:local, "setup")
  })

  // The final scores ask nothing, so the other tab's question stays the newest.
  expect tab.stored(:local, "setup") == chosen and remembers(tab, asked + [theirs])

  // The first tab holds back only what was remembered when its game began.
  expect asked == plain_game[..4].map(((text, _)) => Text(text))
}

test "with the storage full, questions are still held back with no message, and nothing is lost" {
  tab = open_with_recent()
  tab.click("Brisk")
  chosen = tab.stored(:local, "setup")
  tab.set_storage_full(true)
  deal_with(tab, seed_for(hearts))
  expect other_nine.has(question_shown(tab))
    and tab.texts(role(:alert)).all(text => text.is_empty())
  expect tab.stored(:local, "setup") == chosen and remembers(tab, eight_recent)
  quit(tab)
  deal_with(tab, seed_for(hearts))
  expect question_shown(tab) == hearts

  // A choice that can't be saved still gets its notice.
  quit(tab)
  tab.click("Take Fox's seat")
  expect tab.has_text(role(:alert), "couldn't be saved")
}

test "the longest game plays to its end with eight questions held back" {
  set_time_limit(240s)
  tab = open_with_recent()
  for control in ["12", "Brisk"] { tab.click(control) }
  deal_with(tab, Seed { number: 7 })
  asked = watch_game(tab, 12)
  expect Set.of(asked).size == 12 and other_nine.all(text => asked.has(text))
  expect tab.count(role(:tab)) == 12 and remembers(tab, asked[4..])
}
