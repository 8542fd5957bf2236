import test_tabs { css, wait }
import ../helpers { deal, face_up, open_page, press_keys, seat_people }
import ../rules/rounds { all_seats }

with test_tabs

test "four people each have a key, and the first to press theirs picks the answer" {
  tab = seat_people(all_seats)
  tab.type("Name for seat 3", " Ada ")
  tab.type("Name for seat 4", "  ")
  deal(tab)
  expect tab.texts(css(".name")) == ["Player 1", "Player 2", "Ada", "Player 4"]

  // Nobody has buzzed for the 4, and X's answer is already taken.
  press_keys(tab, "4 m p g z x c p 8")
  expect tab.texts(css(".doing")) == ["Watching", "Cards 6 to 7", "By card 5", "Cards 8 to 10"]
  wait(6s)
  press_keys(tab, "q 4")
  wait(20s)
  expect tab.texts(css(".score")) == ["−90", "−100", "100", "−100"]
}

test "rivals fill every seat that people leave" {
  tab = seat_people([])
  deal(tab)
  tab.press("1")
  expect tab.texts(css(".name")) == ["Tortoise", "Hare", "Fox", "Owl"]
  wait(40s)
  expect tab.texts(css(".score")) == ["0", "80", "0", "0"]
}

test "the setup is remembered, and sets the pace" {
  tab = open_page()
  tab.type("Name for seat 1", "Quinn")
  tab.click("Brisk")
  tab.reload()
  expect tab.value("Name for seat 1") == "Quinn"
  deal(tab)

  // The reload brings other cards, and a skipped question, which takes 2.5 seconds more to read.
  expect tab.has_text(css(".host"), "since “Exactly 4” was already 51% likely.")
  wait(9100ms)
  expect face_up(tab).size == 2
}

test "a name is kept while a rival has the seat, even through a reload" {
  tab = open_page()
  tab.click("Take Hare's seat")
  tab.type("Name for seat 2", "Ada")
  tab.click("Let Hare play")
  tab.reload()
  expect tab.count(css(".chairs li:nth-child(2) input")) == 0
  tab.click("Take Hare's seat")
  expect tab.count(css(".chairs li:nth-child(2) input")) == 1
  expect tab.value("Name for seat 2") == "Ada"
}

test "the lobby gives each rival's nerve, and explains doubts and their limits if they're allowed" {
  tab = seat_people([])
  expect tab.texts(css(".chairs h3"))
    == ["Tortoise the Timid", "Hare the Reckless", "Fox the Bold", "Owl the Careful"]
  expect tab.texts(css(".chairs b")) == ["80%", "95%", "45%", "60%", "55%", "70%", "65%", "80%"]
  expect tab.is_visible("Or doubt it")
  tab.click("Allow doubts")
  expect tab.texts(css(".chairs b")) == ["80%", "45%", "55%", "65%"]
  expect not tab.is_visible("Or doubt it")
}

test "each pace gives a card its own time, after 2.5 seconds to read the question" {
  (pace, card_time) = each(("Gentle", 5s), ("Steady", 3s), ("Brisk", 2s))
  tab = open_page()
  tab.click(pace)
  deal(tab)
  wait(2500ms)
  for turned in 0..2 {
    wait(card_time - 50ms)
    expect face_up(tab).size == turned
    wait(50ms)
    expect face_up(tab).size == turned + 1
  }
}

test "a game has 4, 8 or 12 questions" {
  tab = open_page()
  expect tab.texts(css(`[aria-label="Questions"] button`)) == ["4", "8", "12"]
  length = each("4", "8", "12")
  tab.click(length)
  deal(tab)
  expect tab.is_visible("Question 1 of {length}")
}

test "a saved setup that can't be read gives way to the usual one" {
  tab = open_page()
  tab.store(:local, "setup", `{"chairs": [], "pace": "warp"}`)
  tab.reload()
  deal(tab)
  expect tab.texts(css(".name")) == ["Player 1", "Hare", "Fox", "Owl"]
}

test "a setup that was saved before there were doubts is kept, and allows them" {
  tab = open_page()
  chairs = `{"is_person":false,"name":""},{"is_person":true,"name":"Ada"}`
  options = `"pace":"brisk","length":"long","shows_chances":true`
  tab.store(:local, "setup", "\{\"chairs\":[{chairs},{chairs}],{options}}")
  tab.reload()
  expect tab.is_checked("Allow doubts") and tab.is_checked("Show the chances as we play")
  expect tab.texts(css("[aria-pressed=true]")) == ["Brisk", "12"]
  deal(tab)
  expect tab.texts(css(".name")) == ["Tortoise", "Ada", "Fox", "Ada"]
}

test "chances are shown during play only if they're asked for" {
  is_asked = each(true, false)
  tab = open_page()
  if is_asked { tab.click("Show the chances as we play") }
  deal(tab)
  wait(9s)
  expect tab.texts(css(".chance")).join(" ") == if is_asked { "53% 19% 16% 11%" } else { "" }
}
