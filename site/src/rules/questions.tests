import random
import ./cards { Deck, all_cards }
import ./helpers { parse_cards, question_about }

fn labels(question: Question) -> Text {
  List.filled_by(question.rule.answer_count(), answer => question.label(answer)).join(" / ")
}

test "the answers cover every case, with a tie wherever there can be one" {
  expect all_questions.map(labels) == [
    "Spades / Hearts / Diamonds / Clubs / A tie",
    "Spades / Hearts / Diamonds / Clubs / A tie",
    "Black / Red / A tie",
    "Spades / Hearts / A tie",
    "2 to 5 / 6 to 9 / 10 to king / A tie",
    "Odd / Even / A tie",
    "Jacks / Queens / Kings / A tie",
    "Black / Red / Neither",
    "1 or fewer / Exactly 2 / Exactly 3 / 4 or more",
    "1 or fewer / Exactly 2 / Exactly 3 / 4 or more",
    "None / Exactly 1 / 2 or more",
    "None / Exactly 1 / 2 or more",
    "3 or fewer / Exactly 4 / 5 or more",
    "2 or fewer / Exactly 3 / Exactly 4 / 5 or more",
    "3 or fewer / Exactly 4 / Exactly 5 / 6 or more",
    "By card 5 / Cards 6 to 7 / Cards 8 to 10 / It won't",
    "By card 7 / Cards 8 to 9 / Card 10 / It won't",
  ]
}

fn answers_for(hand: Str) -> List<Text> {
  all_questions.map(
    question => question.label(question.rule.judge(question.groups_of(parse_cards(hand))))
  )
}

test "every question's answer is the one worked out by hand" {
  expect answers_for("K♥ 2♥ 9♦ A♠ Q♥ 5♣ 7♣ 3♠ Q♦ 10♥") == [
    "Hearts", "A tie", "Red", "Hearts", "10 to king", "Odd", "Queens", "Red", "Exactly 3",
    "4 or more", "Exactly 1", "Exactly 1", "Exactly 4", "Exactly 3", "Exactly 4", "By card 5",
    "Cards 8 to 9",
  ]
  expect answers_for("6♠ 8♦ 4♣ K♠ 6♥ 10♦ 8♣ 2♦ 7♠ J♣") == [
    "A tie", "Hearts", "Black", "Spades", "6 to 9", "Even", "A tie", "Neither", "Exactly 2",
    "1 or fewer", "None", "None", "3 or fewer", "2 or fewer", "6 or more", "Cards 8 to 10",
    "It won't",
  ]
}

test "each kind has as many cards as its name says" {
  expect Kind.all.map(kind => all_cards.count(card => kind.has(card)))
    == [13, 13, 13, 13, 26, 26, 16, 16, 16, 20, 20, 4, 4, 4, 4, 2, 12]
}

test "a kind's group has just the cards of that kind" {
  for question in all_questions {
    for group, kind in question.kinds {
      expect all_cards.all(card => kind.has(card) == (question.group_of(card) == group))
    }
  }
}

test "at every card, the answers share out all of the possible deals" {
  var rng = random.new(each(0..3))
  cards = Deck.shuffled(edit rng).cards
  for question in all_questions {
    var possible = 1
    for shown in reverse 0..=10 {
      expect question.odds(cards[..shown], cards[shown..]).total() == possible
      possible *= 53 - shown
    }
  }
}

test "the odds give away nothing about which unseen cards are in the hand" {
  var rng = random.new(each(0..3))
  cards = Deck.shuffled(edit rng).cards
  for question in all_questions {
    expect question.odds(cards[..4], cards[4..]) == question.odds(cards[..4], cards[4..].reversed())
  }
}
