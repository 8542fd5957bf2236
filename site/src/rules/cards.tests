import random

expect Card { rank: 12, suit: :spades }.name() == "queen of spades"
expect Card { rank: 10, suit: :hearts }.name() == "10 of hearts"

expect cards_of(:clubs).map(card => rank_symbol(card.rank)).join(" ")
  == "A 2 3 4 5 6 7 8 9 10 J Q K"

test "a shuffled deck has 52 different cards, in a new order" (seed: u32) {
  var rng = random.new(seed)
  deck = Deck.shuffled(edit rng)
  expect deck.cards.size == 52 and Set.of(deck.cards).size == 52
  expect deck.cards != all_cards
}

test "a hand comes off the top, and doesn't go back" {
  var deck = Deck { cards: all_cards }
  deck.discard_hand()
  expect deck.cards.size == 42 and deck.cards[0].name() == "jack of spades"
}
