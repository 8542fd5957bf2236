// The kinds of card that questions ask about.
import ./cards { Card, Suit }
import ./meanings { is_called }

pub table Kind | label: Str   | suit: Suit? {
  spades       | "Spades"     | :spades
  hearts       | "Hearts"     | :hearts
  diamonds     | "Diamonds"   | :diamonds
  clubs        | "Clubs"      | :clubs
  black        | "Black"      | none
  red          | "Red"        | none
  low          | "2 to 5"     | none
  middle       | "6 to 9"     | none
  high         | "10 to king" | none
  odd          | "Odd"        | none
  even         | "Even"       | none
  aces         | "Aces"       | none
  jacks        | "Jacks"      | none
  queens       | "Queens"     | none
  kings        | "Kings"      | none
  red_kings    | "Red kings"  | none
  faces        | "Face cards" | none
}

pub fn Kind.has(self, card: Card) -> Bool {
  claim result == is_called(@label, card)

  match self {
    :spades | :hearts | :diamonds | :clubs => @suit == card.suit
    :black => not card.suit.is_red
    :red => card.suit.is_red
    :low => card.rank is 2..=5
    :middle => card.rank is 6..=9
    :high => card.rank is 10..=13
    :odd => card.rank is 1 | 3 | 5 | 7 | 9
    :even => card.rank is 2 | 4 | 6 | 8 | 10
    :aces => card.rank == 1
    :jacks => card.rank == 11
    :queens => card.rank == 12
    :kings => card.rank == 13
    :red_kings => card.rank == 13 and card.suit.is_red
    :faces => card.rank is 11..=13
  }
}
