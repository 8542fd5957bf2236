import test_tabs { BrowserTab, css, wait }
import ../helpers {
  NoSeeds, color_hand, deal_with, one_face_hand, open_page, seed_with, start_hand, wait_for_card,
}
import ../seeds { Seeds }

with test_tabs, Seeds = NoSeeds {}

fn shown_totals(tab: BrowserTab) -> Text { tab.texts(css(".totals dt, .totals dd")).join(" ") }

test "the totals leave out the cards that are face up, and those of earlier hands" {
  tab = open_page()
  deal_with(tab, seed_with(one_face_hand, then: "How many hearts"))
  expect shown_totals(tab) == "Face cards 12 Others 40"
  wait_for_card(tab, 2)
  expect shown_totals(tab) == "Face cards 11 Others 39"
  wait(40s)
  tab.click("Next question")
  expect shown_totals(tab) == "Hearts 11 Others 31"
}

test "there are no others when every card is black or red" {
  tab = start_hand([0], color_hand)
  wait_for_card(tab, 5)
  expect shown_totals(tab) == "Black 24 Red 23"
}
