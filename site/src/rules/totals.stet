// How many cards are unseen of each kind that a question is about.
import ./cards { Card, all_cards }
import ./questions { Question }

pub data Total { label: Text, unseen: Int }

// "Others" goes by the whole deck, so it stays even once the last of them has been seen.
pub fn totals(question: Question, unseen: [Card]) -> List<Total> {
  var rows = question.kinds.map(kind => Total {
    label: kind.label,
    unseen: unseen.count(card => kind.has(card)),
  })

  if all_cards.any(card => not question.is_about(card)) {
    rows.push(Total { label: "Others", unseen: unseen.count(card => not question.is_about(card)) })
  }

  rows
}

// The totals give away nothing about where in the deck each unseen card lies.
pub proof fn totals_hide_the_order(question: Question, a: [Card], b: [Card]) {
  require is_permutation(a, b)
  claim totals(question, a) == totals(question, b)
}
