// The table fits every window that it's promised to, and no screen runs off the side.
import random
import test_tabs { BrowserTab, css, wait }
import ./helpers {
  NoSeeds, clashes, deal_afresh, deal_with, early_faces_hand, keys_in, one_face_hand,
  play_to_final_scores, press_keys, question_shown, quit, seat_people, seat_widest_names, seed_for,
  seed_with, settling_time, sit_out, start_hand, wait_for_card,
}
import ./rules/deals { suits_fresh_deck }
import ./rules/games { Game }
import ./rules/helpers as rule_helpers { question_about }
import ./rules/host { Host }
import ./rules/questions { Question, all_questions }
import ./rules/rounds { Seat, all_seats }
import ./seeds { RandomSeeds, Seed, Seeds }
import ./views/words { host_note }

with test_tabs, Seeds = NoSeeds {}

test "the whole table is in view on a phone, a tablet and a small laptop, with everyone's keys" {
  set_time_limit(120s)
  (width, height) = each((390, 740), (844, 390), (820, 1100), (1366, 650))
  (people, keys) = each((1, "12345"), (4, "12345 XCVBN GHJKL 67890"))
  tab = seat_people(all_seats[..people])
  tab.resize(width, height)
  expect not tab.overflows_horizontally(css("html"))
  deal_with(tab, seed_with(early_faces_hand))
  expect tab.bounding_box(css(".page")).height <= F64(height)
  expect not tab.overflows_horizontally(css("html"))
  expect tab.texts(css(".place")).join(" ") == "1 2 3 4 5 6 7 8 9 10"
  expect keys_in(tab, ".seats").join(" ").trim() == keys
}

// The host skips this on a fresh deck, and so has more to say before the next question.
const skipped = "red kings"

const parts = ".stage h2, .prize, .hand, .prompt, .answer kbd, .holder, .answer-name, .so-far,"
  + " .chance, .doubters, .unseen p, .totals div, .unseen li, .seats .portrait, .name, .score,"
  + " .seats button, .keys, .seats p"

fn expect_room(tab: BrowserTab) {
  for (width, height) in [(1280, 720), (390, 740)] {
    tab.resize(width, height)
    wait(500ms)
    expect clashes(tab, parts, F64(width)) == []
    expect not tab.overflows_horizontally(css("html, .answer, .doubters, .seats li, .score"))
    expect width == 390 or tab.bounding_box(css(".page")).height <= 720.0
  }
}

test "four of the widest name have room to doubt one answer, on a laptop and on a phone" {
  set_time_limit(240s)
  (question, answer) = each(
    ("suit will be most", "Diamonds"),
    ("Which ranks", "10 to king"),
    ("second face", "Cards 8 to 10"),
  )
  tab = seat_widest_names(all_seats)
  tab.click("Show the chances as we play")
  deal_with(tab, seed_for(skipped, then: question))
  for keys in ["q 3 d v u j o", "8"] {
    press_keys(tab, keys)
    expect_room(tab)
  }

  expect tab.texts(css(".doing")) == ["Doubts “{answer}”"; 3]
  expect tab.texts(css(".stake")) == ["±50"; 3] and tab.texts(css(".doubter")).size == 3
}

test "rivals have room for their doubts beside their scores" {
  set_time_limit(240s)
  tab = start_hand([1], one_face_hand)
  tab.press("3")
  while tab.count(css(".right")) == 0 { wait(500ms) }
  expect_room(tab)
  expect tab.texts(css(".doing")) == ["Doubts “Cards 8 to 10”"; 2]
}

// The people have the widest name that's allowed.
data Table { people: List<Seat>, allows_doubts: Bool, shows_chances: Bool = true }

fn Table.open(self) -> BrowserTab {
  tab = seat_widest_names(@people)
  tab.click("Brisk")
  if @shows_chances { tab.click("Show the chances as we play") }
  if not @allows_doubts { tab.click("Allow doubts") }
  tab
}

const needed = ".stage h2, .prize, .flipper, .prompt, .answer, .seats button"

// Says what a player needs and can't wholly see, or can't easily press, in a window of this size.
fn Table.out_of_reach(self, tab: BrowserTab, width: Int, height: Int) -> List<Text> {
  tab.resize(width, height)
  boxes = tab.bounding_boxes(css(needed))
  buttons = @people.size * (if @allows_doubts { 2 } else { 1 })
  question = question_about(question_shown(tab))
  var found = clashes(tab, "{needed}, .tools, .host, header .so-far, .unseen > *", F64(width))
  for neighbors in [".prompt, .tags", ".answer, .seats button, .keys, .seats p, .unseen > *"] {
    found.extend(clashes(tab, neighbors, F64(width)))
  }

  if boxes.size != 13 + question.rule.answer_count() + buttons { found.push("one is hidden") }
  for at, box in boxes {
    if box.y < 0.0 or box.y + box.height > F64(height) { found.push("{at} is out of view") }
    if at >= 13 and min(box.width, box.height) < 40.0 { found.push("{at} is too small") }
  }

  if tab.overflows_horizontally(css("html, .stage h2, .prompt, .answer")) {
    found.push("some words don't fit")
  }

  found.map(fault => "at {width} × {height}, {fault}")
}

// A game that asks a question after this many others.
data Opening { seed: Seed, earlier_hands: Int }

// The host tells of the game's first skip as it asks this question. One that suits only a used deck
// can't open a game.
fn opening_after_skip(question: Question) -> Opening {
  if suits_fresh_deck(question) {
    return Opening { seed: seed_for(skipped, then: question.text), earlier_hands: 0 }
  }

  for number in 0..5000 {
    var host = Host(number)
    for earlier_hands in 0..3 {
      pick = host.pick()
      if pick.skips.is_empty() { continue }
      if pick.deal.question == question { return Opening { seed: Seed { number }, earlier_hands } }
      break
    }
  }

  panic("no game asks that question after a skip")
}

fn Opening.play(self, tab: BrowserTab) {
  deal_afresh(tab, @seed)
  sit_out(tab, @earlier_hands)
}

test "on a phone, nobody has to scroll to buzz, doubt or answer, whatever the question" {
  set_time_limit(960s)
  table = Table { people: each(all_seats, [0]), allows_doubts: each(true, false) }
  has_doubters = table.people.size == 4 and table.allows_doubts
  tab = table.open()
  for question in all_questions {
    opening_after_skip(question).play(tab)
    expect tab.is_visible(question.text) and tab.has_text(css(".host"), "I skipped")
    for keys in ["", "q", "3 d v u j o", "8"][..if has_doubters { 4 } else { 2 }] {
      press_keys(tab, keys)
      wait(200ms)
      for (width, height) in [(360, 640), (390, 664), (667, 375), (800, 480)] {
        expect table.out_of_reach(tab, width, height) == []
      }
    }

    if has_doubters { expect tab.count(css(".doubter")) == 3 }
    quit(tab)
  }
}

// Of 500 games, the one in which the host says most before this question.
fn wordiest_opening(words: Str) -> Opening {
  var openings = List<(Size, Opening)>()
  for number in 0..500 {
    var game = Game([:person("Ada"); 4], 4, 2s, number)
    for earlier_hands in 0..4 {
      if game.play.round.deal.question.text.contains(words) {
        openings.push((host_note(game).size, Opening { seed: Seed { number }, earlier_hands }))
      }

      while not game.play.is_finished() { game.advance(10s) }
      game.go_on()
    }
  }

  openings.max_by(it => it.0)?.1 else panic("no game asks that question")
}

fn is_promised(width: Int, height: Int) -> Bool {
  (width >= 360 and height >= 640) or (width >= 667 and height >= 375)
}

// The layout is tightest in the smallest windows, and just past each size at which it changes.
const widths = [360, 361, 521, 667, 700, 701, 900, 901, 1280, 2560]
const heights = [375, 451, 601, 640, 701, 801, 1080]

test "the fullest tables are in reach in every window, from the smallest up" {
  set_time_limit(960s)
  words = each("suit will be most", "Which ranks", "longest run")
  table = Table { people: all_seats, allows_doubts: true }
  tab = table.open()
  wordiest_opening(words).play(tab)
  for keys in ["q 3 d v u j o", "8"] {
    press_keys(tab, keys)
    wait(200ms)
    for width in widths {
      for height in heights.filter(it => is_promised(width, it)) {
        expect table.out_of_reach(tab, width, height) == []
      }
    }
  }
}

// Each card gets one of these moves, whether or not it's allowed.
const moves = ["", "q", "q 1", "z c", "m j", "p 6", "w 1", "d x", "u h", "o 6"]

test "a random table, in a random window, stays in reach from the deal to the last card" {
  set_time_limit(480s)
  number = each(0..8)
  var rng = random.new(number)
  (least_width, least_height) = if number % 2 == 0 { (360, 640) } else { (667, 375) }
  (width, height) = (least_width + rng.below(8 << number), least_height + rng.below(400))
  var people = List<Seat>()
  for seat in all_seats {
    if rng.below(2) == 0 { people.push(seat) }
  }

  table = Table { people, allows_doubts: rng.below(3) > 0, shows_chances: rng.below(2) > 0 }
  tab = table.open()
  tab.resize(width, height)

  // The lobby and the replay may both have to be scrolled to get here.
  Opening { seed: Seed { number }, earlier_hands: rng.below(2) }.play(tab)
  for turned in 1..=10 {
    press_keys(tab, moves[rng.below(moves.size)])
    wait(200ms)
    expect table.out_of_reach(tab, width, height) == []
    wait_for_card(tab, turned)
  }

  wait(1s)
  expect table.out_of_reach(tab, width, height) == []
}

// The widths of window at which this element has to be scrolled sideways, or a button is off the
// side.
fn too_narrow(tab: BrowserTab, selector: Str = "html") -> List<Int> {
  var found = List<Int>()
  for width in [320, 390, 820, 1280] {
    tab.resize(width, 800)
    is_button_lost =
      tab.bounding_boxes(css("button")).any(box => box.x < 0.0 or box.x + box.width > F64(width))
    if is_button_lost or tab.overflows_horizontally(css(selector)) { found.push(width) }
  }

  found
}

test "every screen has room for all its buttons, with one or four of the widest name"
    with Seeds = RandomSeeds {} {
  set_time_limit(480s)
  people = all_seats[..each(1, 4)]
  tab = seat_widest_names(people)
  expect too_narrow(tab) == []
  for control in ["4", "Brisk", "Deal the cards", "Pause"] { tab.click(control) }
  expect too_narrow(tab, selector: "dialog") == []
  tab.click("Quit this game")
  expect too_narrow(tab, selector: "dialog, dialog button") == []
  for control in ["Keep playing", "Resume"] { tab.click(control) }
  play_to_final_scores(tab, 4, number => {
    wait(settling_time)
    tab.press("q")
    expect too_narrow(tab) == []
    tab.press(["1", "4", "1", "1"][number - 1])
    wait(30s)
    expect too_narrow(tab) == []
  })

  expect too_narrow(tab) == [] and too_narrow(tab, selector: ":has(> table)") == []
}

const page_sheet: Str = embed "app.css"
const stage_sheet: Str = embed "views/stage.css"
const answers_sheet: Str = embed "views/answers.css"
const seats_sheet: Str = embed "views/seats.css"

// The query that follows a sheet's comment about a small window.
fn small_window_query(sheet: Str) -> Text {
  from_comment = sheet.cut_text("/* A small window").1 else panic("no such comment")
  from_query = from_comment.cut_text("@media").1 else panic("no such query")
  from_query.cut('{').0
}

test "the sheets that pack the table tight agree on what a small window is" {
  expect small_window_query(each(stage_sheet, answers_sheet, seats_sheet))
    == small_window_query(page_sheet)
}
