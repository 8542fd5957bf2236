import test_tabs { BrowserTab, css, wait }
import ../helpers { NoSeeds, clashes, deal_with, hand_a, press_keys, seat_people, start_hand }
import ../rules/host { Host }
import ../rules/rounds { all_seats }
import ../seeds { Seed, Seeds }

with test_tabs, Seeds = NoSeeds {}

// The host skips a question before this one, and so has more to say.
fn seed_after_skip(words: Str) -> Seed {
  for number in 0..5000 {
    var host = Host(number)
    if host.waiting[0].text.contains("red kings") and host.waiting[1].text.contains(words) {
      return Seed { number }
    }
  }

  panic("no game begins with those two questions")
}

const parts = ".stage h2, .prize, .hand, .prompt, .answer kbd, .holder, .answer-name, .so-far,"
  + " .chance, .doubters, .unseen p, .totals div, .unseen li, .seats .portrait, .name, .score,"
  + " .seats button, .keys, .seats p"

fn expect_room(tab: BrowserTab) {
  for (width, height) in [(1280, 720), (390, 740)] {
    tab.resize(width, height)
    wait(500ms)
    expect clashes(tab, parts, F64(width)) == []
    expect not tab.overflows_horizontally(css("html, .answer, .doubters, .seats li, .score"))
    expect width == 390 or tab.bounding_box(css(".page")).height <= 720.0
  }
}

test "four of the widest name have room to doubt one answer, on a laptop and on a phone" {
  set_time_limit(240s)
  (question, answer) = each(
    ("suit will be most", "Diamonds"),
    ("Which ranks", "10 to king"),
    ("second face", "Cards 8 to 10"),
  )
  tab = seat_people(all_seats)
  for seat in all_seats { tab.type("Name for seat {seat + 1}", "W".repeat(14)) }
  tab.click("Show the chances as we play")
  deal_with(tab, seed_after_skip(question))
  for keys in ["q 3 d v u j o", "8"] {
    press_keys(tab, keys)
    expect_room(tab)
  }

  expect tab.texts(css(".doing")) == ["Doubts “{answer}”"; 3]
  expect tab.texts(css(".stake")) == ["±50"; 3] and tab.texts(css(".doubter")).size == 3
}

test "rivals have room for their doubts beside their scores" {
  set_time_limit(240s)
  tab = start_hand([1], hand_a)
  tab.press("3")
  while tab.count(css(".right")) == 0 { wait(500ms) }
  expect_room(tab)
  expect tab.texts(css(".doing")) == ["Doubts “Cards 8 to 10”"; 2]
}
