import test_tabs { css, wait }
import ../helpers { open_page, deal, face_up }

with test_tabs

test "four people each have a key, and the first to press theirs picks the answer" {
  tab = open_page()
  for rival in ["Hare", "Fox", "Owl"] { tab.click("Take {rival}'s seat") }
  tab.type("Name for seat 3", " Ada ")
  tab.type("Name for seat 4", "  ")
  deal(tab)
  expect tab.texts(css(".name")) == ["Player 1", "Player 2", "Ada", "Player 4"]

  // Nobody has buzzed for the first 4, and the second 1 is already taken.
  for key in "4 m p 1 z 1 2 p 3".words() { tab.press(key) }
  expect tab.texts(css(".doing")) == ["Watching", "Cards 6 to 7", "By card 5", "Cards 8 to 10"]
  wait(6s)
  for key in "q 4".words() { tab.press(key) }
  wait(20s)
  expect tab.texts(css(".score")) == ["−90", "−100", "100", "−100"]
}

test "rivals fill every seat that people leave" {
  tab = open_page()
  tab.click("Let Tortoise play")
  deal(tab)
  tab.press("1")
  expect tab.texts(css(".name")) == ["Tortoise", "Hare", "Fox", "Owl"]
  wait(40s)
  expect tab.texts(css(".score")) == ["0", "80", "0", "0"]
}

test "the setup is remembered, and sets the pace" {
  tab = open_page()
  tab.type("Name for seat 1", "Quinn")
  tab.click("Brisk")
  tab.reload()
  expect tab.value("Name for seat 1") == "Quinn"
  deal(tab)

  // The reload brings other cards, and a skipped question, which takes 2.5 seconds more to read.
  expect tab.has_text(css(".host"), "since “Exactly 4” was already 51% likely.")
  wait(9100ms)
  expect face_up(tab).size == 2
}

test "a saved setup that can't be read gives way to the usual one" {
  tab = open_page()
  tab.store(:local, "setup", `{"chairs": [], "pace": "warp"}`)
  tab.reload()
  deal(tab)
  expect tab.texts(css(".name")) == ["Player 1", "Hare", "Fox", "Owl"]
}

test "chances are shown during play only if they're asked for" {
  is_asked = each(true, false)
  tab = open_page()
  if is_asked { tab.click("Show the chances as we play") }
  deal(tab)
  wait(9s)
  expect tab.texts(css(".chance")).join(" ") == if is_asked { "53% 19% 16% 11%" } else { "" }
}
