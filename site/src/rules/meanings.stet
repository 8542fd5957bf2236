// What the words of each question and answer say about the cards, as a player would read them.
// This is only for proofs. It shares no code with the game, so that one slip can't change both.
import ./cards { Card }

// Words that aren't listed here are never true, so a new question needs an arm.
pub spec fn is_true(question: Str, answer: Str, hand: [Card]) -> Bool {
  match question {
    "Which suit will be most common?" =>
      names_most(answer, hand, ["Spades", "Hearts", "Diamonds", "Clubs"])
    "Which suit will be rarest?" =>
      names_fewest(answer, hand, ["Spades", "Hearts", "Diamonds", "Clubs"])
    "Will there be more black cards, or more red?" => names_most(answer, hand, ["Black", "Red"])
    "Will there be more spades, or more hearts?" => names_most(answer, hand, ["Spades", "Hearts"])
    "Which ranks will be most common?" =>
      names_most(answer, hand, ["2 to 5", "6 to 9", "10 to king"])
    "From ace to 10, will more be odd or even?" => names_most(answer, hand, ["Odd", "Even"])
    "Which face card will be most common?" => names_most(answer, hand, ["Jacks", "Queens", "Kings"])
    "Which color will be first to get three in a row?" => names_first_three(answer, hand)
    "How many face cards will there be?" => names_amount(answer, number_of("Face cards", hand))
    "How many hearts will there be?" => names_amount(answer, number_of("Hearts", hand))
    "How many aces will there be?" => names_amount(answer, number_of("Aces", hand))
    "How many red kings will there be?" => names_amount(answer, number_of("Red kings", hand))
    "How many cards will the biggest suit have?" => names_amount(answer, biggest_suit(hand))
    "How long will the longest run of one color be?" => names_longest_run(answer, hand)
    "How many times will the color change?" => names_amount(answer, color_changes(hand))
    "When will the second face card turn up?" =>
      names_place(answer, place_of(2, "Face cards", hand))
    "When will the fifth red card turn up?" => names_place(answer, place_of(5, "Red", hand))
    else => false
  }
}

pub spec fn is_called(name: Str, card: Card) -> Bool {
  match name {
    "Spades" => card.suit == :spades
    "Hearts" => card.suit == :hearts
    "Diamonds" => card.suit == :diamonds
    "Clubs" => card.suit == :clubs
    "Black" => not is_red(card)
    "Red" => is_red(card)
    "2 to 5" => 2 <= card.rank <= 5
    "6 to 9" => 6 <= card.rank <= 9
    "10 to king" => card.rank >= 10
    "Odd" => card.rank <= 10 and card.rank % 2 == 1
    "Even" => card.rank <= 10 and card.rank % 2 == 0
    "Aces" => card.rank == 1
    "Jacks" => card.rank == 11
    "Queens" => card.rank == 12
    "Kings" => card.rank == 13
    "Red kings" => card.rank == 13 and is_red(card)
    "Face cards" => card.rank > 10
    else => false
  }
}

pub spec fn is_red(card: Card) -> Bool { card.suit is :hearts | :diamonds }

pub spec fn number_of(name: Str, cards: [Card]) -> Int {
  cards.count(card => is_called(name, card))
}

// The answer names the side that has more cards than each of the others, or a tie if none has.
pub spec fn names_most(answer: Str, hand: [Card], sides: [Str]) -> Bool {
  if answer == "A tie" {
    return every side in sides { not has_most(side, hand, sides) }
  }

  sides.has(answer) and has_most(answer, hand, sides)
}

pub spec fn has_most(side: Str, hand: [Card], sides: [Str]) -> Bool {
  every other in sides {
    other == side or number_of(other, hand) < number_of(side, hand)
  }
}

pub spec fn names_fewest(answer: Str, hand: [Card], sides: [Str]) -> Bool {
  if answer == "A tie" {
    return every side in sides { not has_fewest(side, hand, sides) }
  }

  sides.has(answer) and has_fewest(answer, hand, sides)
}

pub spec fn has_fewest(side: Str, hand: [Card], sides: [Str]) -> Bool {
  every other in sides {
    other == side or number_of(other, hand) > number_of(side, hand)
  }
}

pub spec fn names_amount(answer: Str, amount: Int) -> Bool {
  match answer {
    "None" => amount == 0
    "1 or fewer" => amount <= 1
    "2 or fewer" => amount <= 2
    "3 or fewer" => amount <= 3
    "Exactly 1" => amount == 1
    "Exactly 2" => amount == 2
    "Exactly 3" => amount == 3
    "Exactly 4" => amount == 4
    "Exactly 5" => amount == 5
    "2 or more" => amount >= 2
    "4 or more" => amount >= 4
    "5 or more" => amount >= 5
    "6 or more" => amount >= 6
    else => false
  }
}

pub spec fn biggest_suit(hand: [Card]) -> Int {
  max(
    max(number_of("Spades", hand), number_of("Hearts", hand)),
    max(number_of("Diamonds", hand), number_of("Clubs", hand)),
  )
}

pub spec fn color_changes(hand: [Card]) -> Int {
  range_list(1, hand.size).count(at => is_red(hand[at]) != is_red(hand[at - 1]))
}

// `place` is none if the card never turns up.
pub spec fn names_place(answer: Str, place: Int?) -> Bool {
  card = place else return answer == "It won't"
  match answer {
    "By card 5" => card <= 5
    "By card 7" => card <= 7
    "Cards 6 to 7" => 6 <= card <= 7
    "Cards 8 to 9" => 8 <= card <= 9
    "Cards 8 to 10" => 8 <= card <= 10
    "Card 10" => card == 10
    else => false
  }
}

// Where the `nth` card with this name lies, counting from 1.
pub spec fn place_of(nth: Int, name: Str, hand: [Card]) -> Int? {
  for place in 1..=hand.size {
    if number_of(name, hand[..place]) >= nth { return place }
  }

  none
}

pub spec fn names_longest_run(answer: Str, hand: [Card]) -> Bool {
  any length in 1..=hand.size {
    has_run(hand, length) and not has_run(hand, length + 1) and names_amount(answer, length)
  }
}

pub spec fn has_run(hand: [Card], length: Int) -> Bool {
  any start in 0..hand.size { starts_run(hand, start, length) }
}

// This many cards of one color lie side by side, from `start` on.
pub spec fn starts_run(hand: [Card], start: Int, length: Int) -> Bool {
  0 <= start < start + length <= hand.size
    and every at in start..start + length { is_red(hand[at]) == is_red(hand[start]) }
}

pub spec fn names_first_three(answer: Str, hand: [Card]) -> Bool {
  if answer == "Neither" { return not has_run(hand, 3) }
  any start in 0..hand.size {
    starts_run(hand, start, 3)
      and (every earlier in 0..start { not starts_run(hand, earlier, 3) })
      and answer == if is_red(hand[start]) { "Red" } else { "Black" }
  }
}
