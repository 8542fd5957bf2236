test "the stronger a favorite is, the more rivals go for it" {
  (percent, takers) = each(
    (45, ""),
    (46, "Hare"),
    (55, "Hare"),
    (56, "Hare Fox"),
    (65, "Hare Fox"),
    (66, "Hare Fox Owl"),
    (80, "Hare Fox Owl"),
    (81, "Tortoise Hare Fox Owl"),
  )
  odds = Odds { deals: [100 - percent, 2 * percent, 100 - percent] }
  expect Rival.all
      .filter(rival => rival.choice(odds, [0, 1, 2]) == 1)
      .map(rival => rival.title)
      .join(" ")
    == takers
}

test "a rival takes the likeliest answer that's still open" {
  odds = Odds { deals: [46, 50, 4] }
  expect Rival.hare.choice(odds, [0, 1, 2]) == 1
  expect Rival.hare.choice(odds, [0, 2]) == 0
  expect Rival.hare.choice(odds, [2]) is none
  expect Rival.hare.choice(odds, []) is none
}

test "the likelier a taken answer is to be wrong, the more rivals doubt it" {
  (percent_wrong, doubters) = each(
    (60, ""),
    (61, "Hare"),
    (70, "Hare"),
    (71, "Hare Fox"),
    (80, "Hare Fox"),
    (81, "Hare Fox Owl"),
    (95, "Hare Fox Owl"),
    (96, "Tortoise Hare Fox Owl"),
  )
  odds = Odds { deals: [percent_wrong, 100 - percent_wrong, 0] }
  expect Rival.all.filter(rival => rival.doubt(odds, [1]) == 1).map(rival => rival.title).join(" ")
    == doubters
}

test "a rival doubts the least likely taken answer, or the first listed of equals" {
  odds = Odds { deals: [30, 10, 10, 50, 0] }
  expect Rival.hare.doubt(odds, [0, 2, 3]) == 2
  expect Rival.hare.doubt(odds, [0, 1, 2]) == 1
  expect Rival.hare.doubt(odds, [3]) is none
  expect Rival.hare.doubt(odds, []) is none
}
