import test_tabs { css, open_tab, wait }
import ./helpers { face_up }

with test_tabs

test "the cards turn one by one, and the prize falls with each" {
  tab = open_tab("/")
  tab.click("Deal the cards")
  wait(5s)
  expect tab.is_visible("When will the second face card turn up?")
  expect face_up(tab).is_empty() and tab.texts(css(".prize b")) == ["100"]
  wait(1s)
  expect face_up(tab) == ["8 of clubs"] and tab.texts(css(".prize b")) == ["90"]
  wait(3s)
  expect face_up(tab) == ["8 of clubs", "queen of spades"]
  expect tab.texts(css(".prize b")) == ["80"] and tab.texts(css(".next text")) == ["80"]
}
