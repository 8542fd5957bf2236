// What the tests of the rules share.
import ./cards { Card, all_cards, rank_symbol }
import ./questions { Question, all_questions }

// Reads cards such as "A♠ 10♥".
pub fn parse_cards(text: Str) -> List<Card> {
  text.words()
    .list()
    .map(
      word => all_cards.first_where(card => "{rank_symbol(card.rank)}{card.suit.symbol}" == word)
        else panic("no such card")
    )
}

pub fn question_about(words: Str) -> Question {
  all_questions.first_where(question => question.text.contains(words))
    else panic("no such question")
}
