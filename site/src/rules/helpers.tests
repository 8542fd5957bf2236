// What the tests of the rules share.
import random
import ./cards { Card, Deck, all_cards, rank_symbol }
import ./deals { Deal }
import ./games { Game }
import ./rounds { Round, Seat, Turn }
import ./questions { Question, all_questions }
import ./recent { Recent }

// Reads cards such as "A♠ 10♥".
pub fn parse_cards(text: Str) -> List<Card> {
  text.words()
    .list()
    .map(
      word => all_cards.first_where(card => "{rank_symbol(card.rank)}{card.suit.symbol}" == word)
        else panic("no such card")
    )
}

pub fn question_about(words: Str) -> Question {
  all_questions.first_where(question => question.text.contains(words))
    else panic("no such question")
}

// Eight recent questions, oldest first. The other nine all suit a fresh deck.
pub const eight_recent: List<Text> = [
  "How many hearts will there be?",
  "How many red kings will there be?",
  "Which ranks will be most common?",
  "How many cards will the biggest suit have?",
  "How many aces will there be?",
  "When will the second face card turn up?",
  "Which color will be first to get three in a row?",
  "Which suit will be rarest?",
]

pub fn recent_of(texts: [Text]) -> Recent {
  var recent = Recent()
  for text in texts { recent.add(question_about(text)) }
  recent
}

// Black, red or a tie, about a hand of 10♠ K♥ 9♦ 10♣ 8♥ 6♦ 5♦ K♣ A♥ 4♥.
pub fn color_round() -> Round {
  var rng = random.new(1)
  Round(Deal(question_about("more black"), Deck.shuffled(edit rng)))
}

pub fn doubting_round() -> Round { Round(color_round().deal, allows_doubts: true) }

pub fn lock_in(edit round: Round, seat: Seat, answer: Int?) {
  round.start_turn(Turn { seat })
  round.choose(answer)
}

pub fn lock_in_doubt(edit round: Round, seat: Seat, answer: Int?) {
  round.start_turn(Turn { seat, is_doubt: true })
  round.choose(answer)
}

pub const black = 0
pub const red = 1
pub const tie = 2

pub fn play_out(edit game: Game) {
  while not game.play.is_finished() { game.advance(50ms) }
}
