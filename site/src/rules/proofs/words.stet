// Shows that each question's rule, and the labels that are made from it, agree with its words.
// There's a lemma for each sort of question.
part of questions

spec fn is_asked(question: Question, hand: [Card], answer: Int) -> Bool {
  all_questions.has(question)
    and hand.size == hand_size
    and 0 <= answer < question.rule.answer_count()
}

proof fn contest_words(question: Question, hand: [Card], answer: Int) {
  require is_asked(question, hand, answer), question.rule is :contest(:most | :fewest, _)
  claim is_true(question.text, question.label(answer), hand)
    == is_right(question.rule, question.groups_of(hand), answer)

  groups_are_kinds(question, hand)
  prove is_true(question.text, question.label(answer), hand)
      == is_right(question.rule, question.groups_of(hand), answer) by {
    cases answer
  }
}

proof fn race_words(question: Question, hand: [Card], answer: Int) {
  require is_asked(question, hand, answer), question.rule is :contest(:first_run(_), _)
  claim is_true(question.text, question.label(answer), hand)
    == is_right(question.rule, question.groups_of(hand), answer)

  first_three_agrees(question.groups_of(hand), hand)
}

proof fn amount_words(question: Question, hand: [Card], answer: Int) {
  require is_asked(question, hand, answer),
    question.rule is :measure(:count | :biggest_group | :changes, _)
  claim is_true(question.text, question.label(answer), hand)
    == is_right(question.rule, question.groups_of(hand), answer)

  row = question.groups_of(hand)
  groups_are_kinds(question, hand)
  if question.rule is :measure(measure, _) {
    if measure is :biggest_group { biggest_suit_agrees(row, hand) }
    if measure is :changes { changes_agree(row, hand) }
    prove every words: Text {
      is_true(question.text, words, hand) == meanings.names_amount(words, measure.of(row))
    }

    amount_labels(question, answer, measure.of(row))
  }
}

proof fn run_words(question: Question, hand: [Card], answer: Int) {
  require is_asked(question, hand, answer), question.rule is :measure(:longest_run, _)
  claim is_true(question.text, question.label(answer), hand)
    == is_right(question.rule, question.groups_of(hand), answer)

  row = question.groups_of(hand)
  longest_run_agrees(row, hand, question.label(answer))
  amount_labels(question, answer, Measure.longest_run.of(row))
}

proof fn place_words(question: Question, hand: [Card], answer: Int) {
  require is_asked(question, hand, answer), question.rule is :measure(:place_of(_), _)
  claim is_true(question.text, question.label(answer), hand)
    == is_right(question.rule, question.groups_of(hand), answer)

  if question.rule is :measure(:place_of(nth), _) {
    place_agrees(question, hand, nth)
    place_labels(question, answer, Measure.place_of(nth).of(question.groups_of(hand)))
  }
}

spec fn is_in_band(cuts: Cuts, band: Int, number: Int) -> Bool {
  require 0 <= band <= cuts.size

  (band == 0 or cuts[band - 1] <= number) and (band == cuts.size or number < cuts[band])
}

proof fn amount_labels(question: Question, answer: Int, amount: Int) {
  require all_questions.has(question), 0 <= answer < question.rule.answer_count(), amount >= 0
  claim if question.rule is :measure(:count | :biggest_group | :longest_run | :changes, cuts) {
    meanings.names_amount(question.label(answer), amount) == is_in_band(cuts, answer, amount)
  }
}

proof fn place_labels(question: Question, answer: Int, place: Int) {
  require all_questions.has(question),
    0 <= answer < question.rule.answer_count(),
    1 <= place <= too_late
  claim if question.rule is :measure(:place_of(_), cuts) {
    meanings.names_place(question.label(answer), if_in_hand(place))
      == is_in_band(cuts, answer, place)
  }
}
