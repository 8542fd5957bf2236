import random { Rng }
import test_tabs { BoundingBox, BrowserTab, css, wait }
import ../helpers {
  NoSeeds, clashes, deal_with, one_face_hand, early_faces_hand, press_keys, seat_people,
  settling_time, start_hand, start_without_doubts, wait_for_card,
}
import ../keys { answer_keys, buzz_key, doubt_key }
import ../rules/deals { Deal }
import ../rules/host { Host }
import ../rules/rounds { all_seats }
import ../seeds { Seed, Seeds }

with test_tabs

// The person takes "It won't" after one card, and the Hare takes "By card 5" after two.
fn open_replay() -> BrowserTab {
  tab = start_without_doubts()
  wait(6s)
  tab.press("4")
  wait(20s)
  tab
}

test "the replay opens at the person's buzz, and judges each buzz in order" {
  tab = open_replay()
  expect tab.texts(css("h3")) == ["Card 1: the 8 of clubs"]
  expect tab.texts(css(".verdicts li")) == [
    "Against the odds. Player 1 took “It won't” after card 1, at 31%.",
    "Well judged. Hare took “By card 5” after card 2, at 53%.",
  ]
  expect tab.texts(css(".stake")) == ["−90", "+80"]
}

// After 8♣ Q♠, 39 of the 50 unseen cards aren't face cards. "It won't" has 39 × 38 × … × 32 ways,
// and "By card 5" has (50 × 49 × 48 − 39 × 38 × 37) × 47 × … × 43.
test "the slider shows the exact counts at any card" {
  tab = open_replay()
  tab.type("Cards turned", "2")
  expect tab.is_visible("8 more cards from the 50 unseen can fall in 21,646,947,168,000 ways.")
  expect tab.texts(css(".ways"))
    == ["11,553,505,832,880", "4,211,047,217,520", "3,401,756,598,240", "2,480,637,519,360"]
  expect tab.texts(css(".chance")) == ["53%", "19%", "16%", "11%"]
  tab.type("Cards turned", "10")
  expect tab.texts(css(".chance")) == ["100%", "0%", "0%", "0%"]
}

test "with no buzzes, a replay opens at the start, and counts to the end" with Seeds = NoSeeds {} {
  tab = start_hand(all_seats, one_face_hand)
  wait(40s)
  expect tab.is_visible("The answer is “It won't”. Nobody had it.")
  expect tab.texts(css(".verdicts li")) == ["Nobody dared to buzz."]
  expect tab.count(css(".buzz-mark, .doubt-mark")) == 0
  expect tab.texts(css("h3")) == ["Before any card"] and tab.texts(css(".doing")) == ["No buzz"; 4]
  tab.type("Cards turned", "9")
  expect tab.is_visible("1 more card from the 43 unseen can fall in 43 ways.")
  expect tab.texts(css(".ways")) == ["0", "0", "11", "32"]
  expect tab.texts(css(".chance")) == ["0%", "0%", "26%", "74%"]
  tab.type("Cards turned", "10")
  expect tab.is_visible("Every card is face up, so nothing is left to chance.")
}

test "each line goes through its own answer's chances" {
  tab = open_replay()
  expect heights(tab, "By card 5") == "67.5 76.8 46.6 0.0 0.0 0.0 0.0 0.0 0.0 0.0 0.0"
  expect heights(tab, "It won't")
    == "73.9 68.8 88.5 100.0 100.0 100.0 100.0 100.0 100.0 100.0 100.0"
  expect tab.attribute(css("polyline.right"), "data-answer") == "By card 5"
}

// How far down the graph each point of a line is, in percent.
fn heights(tab: BrowserTab, answer: Str) -> Text {
  points = tab.attribute(css("[data-answer=\"{answer}\"]"), "points") else ""
  points.words().list().filter_map(point => point.cut(',').1).join(" ")
}

test "a buzz is marked above its card, at the height of its chance" {
  set_time_limit(120s)
  tab = open_replay()
  plot = tab.bounding_box(css(".plot"))
  card = tab.bounding_boxes(css(".axis .card-face"))[1]
  mark = tab.bounding_boxes(css(".buzz-mark"))[1]
  expect (mark.x + mark.width / 2.0 - card.x - card.width / 2.0).abs() < 1.0
  expect (mark.y + mark.height / 2.0 - plot.y - plot.height * 0.466).abs() < 1.0

  tab.point_at(css(".plot"), card.x - plot.x, 10.0)
  expect tab.texts(css("h3")) == ["Card 2: the queen of spades"]
}

test "a doubt is marked on its answer's line, and not at its own chance" with Seeds = NoSeeds {} {
  set_time_limit(120s)
  tab = start_hand(all_seats, one_face_hand)
  press_keys(tab, "q 1")
  wait_for_card(tab, 3)
  press_keys(tab, "d x")
  wait(30s)
  plot = tab.bounding_box(css(".plot"))
  card = tab.bounding_boxes(css(".axis .card-face"))[2]
  mark = tab.bounding_box(css(".doubt-mark"))
  expect (mark.x + mark.width / 2.0 - card.x - card.width / 2.0).abs() < 1.0
  expect (mark.y + mark.height / 2.0 - plot.y - plot.height * (1.0 - 0.4022)).abs() < 1.0
}

// The Owl and the Fox doubt "It won't", which is wrong with the first hand, and right with the
// other.
test "a doubt's mark has a question mark and no cross, won or lost" with Seeds = NoSeeds {} {
  (hand, stakes) = each((early_faces_hand, "−80 +80 +40 +40"), (one_face_hand, "+80 −80 −40 −40"))
  tab = start_hand([0], hand)
  wait_for_card(tab, 2)
  tab.press("4")
  wait(45s)
  expect tab.texts(css(".stake")).join(" ") == stakes
  expect tab.texts(css(".doubt-mark")) == ["?", "?"] and tab.texts(css(".buzz-mark")) == ["", ""]

  // Beside its portrait, a mark has nothing else.
  expect tab.count(css(".doubt-mark > :not(.portrait)")) == 2
  expect tab.count(css(".doubt-mark svg:not(.portrait), .buzz-mark > :not(.portrait)")) == 0
}

fn middle(box: BoundingBox) -> (F64, F64) { (box.x + box.width / 2.0, box.y + box.height / 2.0) }

fn boxes_of(tab: BrowserTab, selector: Str) -> List<BoundingBox> {
  if tab.count(css(selector)) == 0 { [] } else { tab.bounding_boxes(css(selector)) }
}

// Where a buzz belongs: the card at which it was made, and its answer's chance then, from 0 to 1.
data Spot { turned: Int, chance: F64 }

// Says what's wrong with the marks, given each seat's spot. A mark has to be centered over its
// card, and be at its spot or joined to it.
fn misplaced(tab: BrowserTab, spots: [Spot?], width: Int, height: Int) -> List<Text> {
  tab.resize(width, height)
  plot = tab.bounding_box(css(".plot"))
  cards = tab.bounding_boxes(css(".axis li"))
  joins = boxes_of(tab, ".join")
  var found = clashes(tab, ".buzz-mark, .doubt-mark, .level span, .axis li", F64(width))
  for seat, place in spots {
    spot = place else continue
    mark = tab.bounding_box(css(".plot :has(> .portrait[style*='{seat_rgb[seat]}'])"))
    (x, y) = middle(mark)
    if (x - middle(cards[spot.turned]).0).abs() > 1.0 { found.push("{seat} is off its card") }
    point = plot.y + plot.height * (1.0 - spot.chance)
    if (y - point).abs() < 1.0 { continue }
    is_joined = joins.any(
      join => (middle(join).0 - x).abs() < 1.0
        and (join.y - min(y, point)).abs() < 1.0
        and (join.height - (y - point).abs()).abs() < 1.0
    )
    if not is_joined { found.push("{seat} isn't joined to its line") }
    if spots.count(other => other?.turned == spot.turned) == 1 { found.push("{seat} had room") }
    if mark.y < plot.y or mark.y + mark.height > plot.y + plot.height {
      found.push("{seat} has left the graph")
    }
  }

  found.map(fault => "at {width} × {height}, {fault}")
}

// A portrait has its seat's color.
const seat_rgb = ["255, 209, 102", "255, 158, 196", "111, 220, 210", "183, 168, 255"]

fn expect_marks(tab: BrowserTab, spots: [Spot?]) {
  for (width, height) in [(390, 740), (390, 844), (1280, 720)] {
    expect misplaced(tab, spots, width, height) == []
  }
}

test "marks before any card stay over the start, and one after card 1 stays over that"
    with Seeds = NoSeeds {} {
  set_time_limit(120s)
  tab = start_hand(all_seats, one_face_hand)
  press_keys(tab, "q 1 d x u g")
  wait_for_card(tab, 1)
  press_keys(tab, "o 6")
  wait(30s)
  start = Spot { turned: 0, chance: 0.3250 }
  expect_marks(tab, [start, start, start, Spot { turned: 1, chance: 0.2319 }])
  expect tab.texts(css(".stake")) == ["−100", "+50", "+50", "+45"]
}

// "By card 5" starts at 32.5%, and is out of reach from card 5 on.
test "an answer's mark and three doubts of it stay over their cards, and clear of the cards below"
    with Seeds = NoSeeds {} {
  set_time_limit(240s)
  (first, last, chance, stakes) = each(
    (0, 0, 0.3250, "−100 +50 +50 +50"),
    (5, 6, 0.0, "−50 +25 +25 +20"),
    (9, 9, 0.0, "−10 +5 +5 +5"),
  )
  tab = start_hand(all_seats, one_face_hand)
  wait_for_card(tab, first)
  press_keys(tab, "q 1 d x u g")
  wait_for_card(tab, last)
  press_keys(tab, "o 6")
  wait(30s)
  spot = Spot { turned: first, chance }
  expect_marks(tab, [spot, spot, spot, Spot { turned: last, chance }])
  expect tab.count(css(".doubt-mark")) == 3 and tab.texts(css(".stake")).join(" ") == stakes
}

test "a mark by itself is on its answer's line, with nothing to join it" with Seeds = NoSeeds {} {
  set_time_limit(120s)
  tab = start_hand(all_seats, one_face_hand)
  wait_for_card(tab, 2)
  press_keys(tab, "q 1")
  wait(40s)
  expect_marks(tab, [Spot { turned: 2, chance: 0.5337 }])
  expect tab.count(css(".buzz-mark, .doubt-mark")) == 1
  expect boxes_of(tab, ".join").all(join => join.height == 0.0)
}

// Each seat takes an answer, or doubts it if it's taken, and mostly at the same card as the last.
fn crowd_in(tab: BrowserTab, deal: Deal, edit rng: Rng) -> List<Spot?> {
  var spots = List<Spot?>(), taken = List<Int>(), turned = [0, 1, 3, 6, 8, 9][rng.below(6)]
  for seat in all_seats {
    if turned < 9 and rng.below(4) == 0 { turned += 1 }
    wait_for_card(tab, turned)
    answer = rng.below(deal.answer_count())
    can_take = not taken.has(answer)
    tab.press(if can_take { buzz_key(seat) } else { doubt_key(seat) })
    tab.press(answer_keys([:person(""); 4], seat)[answer])
    taken.push(answer)
    deals = deal.odds[turned].deals
    spots.push(Spot { turned, chance: F64(deals[answer]) / F64(deals.sum()) })
  }

  spots
}

test "wherever the buzzes fall, each mark is over its card, in the clear and tied to its chance"
    with Seeds = NoSeeds {} {
  set_time_limit(480s)
  number = each(0..3)
  var rng = random.new(number), host = Host(number)
  tab = seat_people(all_seats)
  tab.click("Brisk")
  deal_with(tab, Seed { number })
  for _ in 0..5 {
    spots = crowd_in(tab, host.pick().deal, edit rng)
    wait(30s)
    for (width, height) in [
      (320, 568), (390, 844), (667, 375), (801, 600), (1280, 400), (1920, 1080),
    ] {
      expect misplaced(tab, spots, width, height) == []
    }

    tab.click("Next question")
    wait(settling_time)
  }
}

test "Enter goes on to the next question, which is dealt from the same deck" {
  tab = open_replay()
  tab.press("enter")
  tab.press("enter")
  expect tab.has_text(css(".host"), "Same deck, down to 42 cards.")
  expect tab.texts(css(".gone")) == ["4", "6", "9", "Q", "7", "K", "2", "7", "8", "J"]
  expect tab.texts(css(".score")) == ["−90", "80", "0", "0"] and tab.count(css(".stake")) == 0
}

test "the graph's cards are the hand, and each line has a color of its own" {
  tab = open_replay()
  expect tab.texts(css(".axis text")).join(" ") == "8 Q K 7 4 9 2 6 7 J"
  colors = tab.texts(css(".answer-name"))
    .filter_map(answer => tab.attribute(css("[data-answer=\"{answer}\"]"), "stroke"))
  expect colors == ["#7cbcff", "#ff7f86", "#ffb84d", "#7fe3a3"]
}

test "the bars and the dots follow the slider" {
  set_time_limit(120s)
  tab = open_replay()
  tab.type("Cards turned", "2")
  wait(1s)
  row = tab.bounding_boxes(css(".counts li"))[0]
  expect (tab.bounding_boxes(css(".bar"))[0].width - row.width * 0.534).abs() < 1.0
  plot = tab.bounding_box(css(".plot"))
  dot = tab.bounding_boxes(css(".dot"))[0]
  expect (dot.y + dot.height / 2.0 - plot.y - plot.height * 0.466).abs() < 1.0
}
