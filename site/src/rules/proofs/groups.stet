// Shows that measuring a row of groups gives what a player would find by looking at the cards.
part of questions

proof fn groups_are_kinds(question: Question, cards: [Card]) {
  require all_questions.has(question)
  claim every group, kind in question.kinds {
    group_size(question.groups_of(cards), group) == meanings.number_of(kind.label, cards)
  } by {
    group_is_kind(question, cards, group)
  }

  prove has_separate_kinds(question)
}

// Each kind's group has all the cards of that kind, and no others.
spec fn has_separate_kinds(question: Question) -> Bool {
  every group, kind in question.kinds {
    every card: Card { kind.has(card) == (question.group_of(card) == group) }
  }
}

proof fn group_is_kind(question: Question, cards: [Card], group: Int) {
  require has_separate_kinds(question), 0 <= group < question.kinds.size
  claim group_size(question.groups_of(cards), group)
    == meanings.number_of(question.kinds[group].label, cards)
}

proof fn biggest_suit_agrees(row: [Group], hand: [Card]) {
  require every group, kind in suits {
    group_size(row, group) == meanings.number_of(kind.label, hand)
  }

  claim Measure.biggest_group.of(row) == meanings.biggest_suit(hand)
}

spec fn if_in_hand(place: Int) -> Int? {
  if place < too_late { place } else { none }
}

proof fn place_agrees(question: Question, hand: [Card], nth: Size) {
  require all_questions.has(question), hand.size == hand_size, nth > 0

  spec place = Measure.place_of(nth).of(question.groups_of(hand))
  claim meanings.place_of(nth, question.kinds[0].label, hand) == if_in_hand(place)

  prove every end in 0..=hand_size {
    group_size(question.groups_of(hand)[..end], 0)
      == meanings.number_of(question.kinds[0].label, hand[..end])
  } by {
    groups_are_kinds(question, hand[..end])
    prove question.groups_of(hand)[..end] == question.groups_of(hand[..end])
  }
}

// Black cards are in group 0, and red ones in group 1.
spec fn is_by_color(row: [Group], hand: [Card]) -> Bool {
  row.size == hand.size and every at, card in hand {
    row[at] == if meanings.is_red(card) { 1 } else { 0 }
  }
}

proof fn changes_agree(row: [Group], hand: [Card]) {
  require is_by_color(row, hand)
  claim Measure.changes.of(row) == meanings.color_changes(hand)
}

proof fn runs_agree(row: [Group], hand: [Card], length: Int) {
  require is_by_color(row, hand)
  claim every start, group in row {
    measures.is_run(row, group, start, start + length) == meanings.starts_run(hand, start, length)
  }
}

proof fn run_lengths_agree(row: [Group], hand: [Card], length: Int) {
  require is_by_color(row, hand), length > 0
  claim (Measure.longest_run.of(row) >= length) == meanings.has_run(hand, length)

  runs_agree(row, hand, length)
}

proof fn longest_run_agrees(row: [Group], hand: [Card], words: Str) {
  require is_by_color(row, hand), hand.size == hand_size

  spec longest = Measure.longest_run.of(row)
  claim longest > 0
  claim meanings.names_longest_run(words, hand) == meanings.names_amount(words, longest)

  prove every length in 1..=hand_size + 1 {
    (longest >= length) == meanings.has_run(hand, length)
  } by {
    run_lengths_agree(row, hand, length)
  }
}

proof fn first_three_agrees(row: [Group], hand: [Card]) {
  require is_by_color(row, hand), hand.size == hand_size

  spec black = Contest.first_run(3).score(row, 0)
  spec red = Contest.first_run(3).score(row, 1)
  claim meanings.names_first_three("Black", hand) == (black > red)
  claim meanings.names_first_three("Red", hand) == (red > black)
  claim meanings.names_first_three("Neither", hand) == (red == black)

  runs_agree(row, hand, 3)
}
