import test_tabs { BrowserTab, css, wait }
import ../helpers {
  NoSeeds, color_hand, deal_with, one_face_hand, open_page, seed_with, wait_for_card,
}
import ../rules/host { Host }
import ../seeds { Seed, Seeds }

with test_tabs, Seeds = NoSeeds {}

fn shown_totals(tab: BrowserTab) -> Text { tab.texts(css(".totals dt, .totals dd")).join(" ") }

fn hand_a_and_then_hearts() -> Seed {
  for number in 0..5000 {
    var host = Host(number, stacked: one_face_hand.cards)
    if host.waiting[0].text == one_face_hand.question
        and host.waiting[1].text == "How many hearts will there be?" {
      return Seed { number, stacked: one_face_hand.cards }
    }
  }

  panic("no game asks those two questions")
}

test "the totals leave out the cards that are face up, and those of earlier hands" {
  tab = open_page()
  deal_with(tab, hand_a_and_then_hearts())
  expect shown_totals(tab) == "Face cards 12 Others 40"
  wait_for_card(tab, 2)
  expect shown_totals(tab) == "Face cards 11 Others 39"
  wait(40s)
  tab.click("Next question")
  expect shown_totals(tab) == "Hearts 11 Others 31"
}

test "there are no others when every card is black or red" {
  tab = open_page()
  deal_with(tab, seed_with(color_hand))
  wait_for_card(tab, 5)
  expect shown_totals(tab) == "Black 24 Red 23"
}
