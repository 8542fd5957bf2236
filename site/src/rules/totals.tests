import ./helpers { parse_cards, question_about }
import ./questions { all_questions }

fn told(words: Str, unseen: [Card]) -> Text {
  totals(question_about(words), unseen).map(row => "{row.label} {row.unseen}").join(", ")
}

test "there's a total for each kind, and one for the others if a deck has any" {
  expect told("Which suit", all_cards) == "Spades 13, Hearts 13, Diamonds 13, Clubs 13"
  expect told("color change", all_cards) == "Black 26, Red 26"
  expect told("more spades", all_cards) == "Spades 13, Hearts 13, Others 26"
  expect told("Which ranks", all_cards) == "2 to 5 16, 6 to 9 16, 10 to king 16, Others 4"
  expect told("odd or even", all_cards) == "Odd 20, Even 20, Others 12"
  expect told("red kings", all_cards) == "Red kings 2, Others 50"
}

test "a total stays when it falls to none" {
  expect told("Which ranks", parse_cards("2♥ 5♠ K♦"))
    == "2 to 5 2, 6 to 9 0, 10 to king 1, Others 0"
}

test "every question's totals count each unseen card once" {
  for question in all_questions {
    for seen in 0..=52 {
      expect totals(question, all_cards[seen..]).sum(row => row.unseen) == 52 - seen
    }
  }
}
