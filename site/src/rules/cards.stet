// Playing cards, and the deck that they're dealt from.
import random { Rng }

// Every question is about this many cards.
pub const hand_size = 10

pub table Suit | symbol: Str | is_red: Bool {
  spades       | "♠"         | false
  hearts       | "♥"         | true
  diamonds     | "♦"         | true
  clubs        | "♣"         | false
}

// An ace is 1, and a king is 13.
pub type Rank = Int where 1 <= it <= 13

pub data Card { rank: Rank, suit: Suit }

pub table rank_symbol(rank: Rank) -> Text {
  1    => "A"
  11   => "J"
  12   => "Q"
  13   => "K"
  else => "{rank}"
}

table rank_name(rank: Rank) -> Text {
  1    => "ace"
  11   => "jack"
  12   => "queen"
  13   => "king"
  else => "{rank}"
}

pub fn Card.name(self) -> Text { "{rank_name(@rank)} of {@suit.name}" }

pub fn cards_of(suit: Suit) -> List<Card> { List.filled_by(13, i => Card { rank: i + 1, suit }) }

pub const all_cards: List<Card> = Suit.all.flat_map(cards_of)

claim all_cards.size == 52 and all_cards.all_distinct(card => card)

// The cards that haven't been dealt since the last shuffle, with the top one first.
pub type Deck { pub readonly cards: List<Card> }
  claim @cards.size <= all_cards.size and @cards.all_distinct(card => card)

pub fn Deck.shuffled(edit rng: Rng) -> Deck {
  claim is_permutation(result.cards, all_cards)

  var cards = copy all_cards
  rng.shuffle(edit cards)
  Deck { cards }
}

// Brings these cards to the top, in this order.
pub fn Deck.stack(edit self, top: [Card]) {
  claim is_permutation(@cards, old @cards)

  for place, card in top {
    @cards.swap(place, @cards.find(card) else panic("that card isn't in the deck"))
  }
}

// Removes the hand that's on top.
pub fn Deck.discard_hand(edit self) {
  require @cards.size >= hand_size
  claim @cards == (old @cards)[hand_size..]

  @cards.remove_range(0, hand_size)
}
