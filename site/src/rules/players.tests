test "the stronger a favorite is, the more rivals go for it" {
  (percent, takers) = each(
    (45, ""),
    (46, "Hare"),
    (55, "Hare"),
    (56, "Hare Fox"),
    (65, "Hare Fox"),
    (66, "Hare Fox Owl"),
    (80, "Hare Fox Owl"),
    (81, "Tortoise Hare Fox Owl"),
  )
  odds = Odds { deals: [100 - percent, 2 * percent, 100 - percent] }
  expect Rival.all
      .filter(rival => rival.choice(odds, [0, 1, 2]) == 1)
      .map(rival => rival.title)
      .join(" ")
    == takers
}

test "a rival takes the likeliest answer that's still open" {
  odds = Odds { deals: [46, 50, 4] }
  expect Rival.hare.choice(odds, [0, 1, 2]) == 1
  expect Rival.hare.choice(odds, [0, 2]) == 0
  expect Rival.hare.choice(odds, [2]) is none
  expect Rival.hare.choice(odds, []) is none
}
