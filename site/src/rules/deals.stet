// A question together with the cards that it's about, and its odds at every card.
import ./cards { Card, Deck, all_cards, hand_size }
import ./counting { possible_deals }
import ./judging { is_right }
import ./odds { Odds }
import ./questions { Question, counts_hide_the_order }

// How many of a hand's cards are face up.
pub type Turned = Int where 0 <= it <= hand_size

// A question is skipped if its favorite starts out above this percentage.
pub const favorite_limit = 50

// `cards` is the whole deck as it was dealt from, so the hand is its first ten.
pub type Deal {
  pub readonly question: Question,
  pub readonly cards: List<Card>,
  pub readonly odds: List<Odds>,
}
  claim @cards.size >= hand_size and @odds.size == hand_size + 1
  claim @cards.size <= all_cards.size and @cards.all_distinct(card => card)
  // The odds at each card come from the cards that are then face up, and those still unseen.
  claim every turned, odds in @odds { odds == @question.odds(@cards[..turned], @cards[turned..]) }
  claim every odds in @odds { odds.deals.size == @question.rule.answer_count() }
  claim every turned, odds in @odds {
    every answer, deals in odds.deals {
      deals == @question.exact_count(@cards[..turned], @cards[turned..], answer)
    }
  }
  // At every card, the answers share out all of the deals that are still possible.
  claim every turned, odds in @odds {
    odds.deals.sum() == possible_deals(@cards.size - turned, hand_size - turned)
      and every deals in odds.deals { deals >= 0 }
  }
  // Once every card is face up, the one deal that's left belongs to the right answer.
  claim every answer, deals in @odds[hand_size].deals {
    deals
      == if is_right(@question.rule, @question.groups_of(@cards[..hand_size]), answer) {
        1
      } else {
        0
      }
  }
  // No answer starts out more likely than all of the others put together.
  claim every deals in @odds[0].deals { deals <= @odds[0].deals.sum() - deals }
  // So a blind buzz wins in at most half of the possible deals.
  claim every deals in @odds[0].deals { deals * 2 <= possible_deals(@cards.size, hand_size) }

// A question that wasn't asked, and the odds that it would have started with.
pub data Skip { question: Question, odds: Odds }

// True if no answer would be right in more than half of the deals from these cards.
pub spec fn suits_deck(question: Question, cards: [Card]) -> Bool {
  opaque

  every answer in 0..question.rule.answer_count() {
    question.exact_count([], cards, answer) * 2 <= possible_deals(cards.size, hand_size)
  }
}

pub fn suits_fresh_deck(question: Question) -> Bool {
  claim result == suits_deck(question, all_cards)

  not is_too_likely(question.odds([], all_cards))
}

pub proof fn shuffling_is_ignored(question: Question, a: [Card], b: [Card]) {
  require is_permutation(a, b)
  claim suits_deck(question, a) == suits_deck(question, b)

  counts_hide_the_order(question, [], a, b)
}

fn is_too_likely(odds: Odds) -> Bool { odds.chance(odds.favorite()).is_above(favorite_limit) }

// Fails with a Skip if the question's favorite is too likely.
pub fn Deal.new(question: Question, deck: Deck) -> Deal {
  require deck.cards.size >= hand_size
  spec start = question.odds(deck.cards[..0], deck.cards[0..]).deals
  claim fails == any deals in start { deals * 2 > start.sum() }
  claim succeeds == suits_deck(question, deck.cards)
  claim if succeeds { result.question == question and result.cards == deck.cards }

  cards = deck.cards
  opening = question.odds(cards[..0], cards[0..])
  if is_too_likely(opening) { fail Skip { question, odds: opening } }

  var odds: List<Odds> = [opening]
  for turned in 1..=hand_size { odds.push(question.odds(cards[..turned], cards[turned..])) }
  Deal { question, cards, odds }
}

pub fn Deal.hand(self) -> [Card] { @cards[..hand_size] }
pub fn Deal.answer_count(self) -> Size { @question.rule.answer_count() }
pub fn Deal.answers(self) -> List<Int> { List.filled_by(@answer_count(), answer => answer) }

pub fn Deal.right_answer(self) -> Int {
  claim is_right(@question.rule, @question.groups_of(@cards[..hand_size]), result)

  @question.rule.judge(@question.groups_of(@hand()))
}
