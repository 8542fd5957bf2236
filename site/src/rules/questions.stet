// The questions that the host can ask. An answer's words are made from the same rule that judges
// it, so that no question can leave an answer out.
import ./cards { Card, hand_size }
import ./counting { count_deals, possible_deals, winning_deals }
import ./judging { Cuts, Rule, is_right }
import ./kinds { Kind }
import ./meanings { is_true }
import ./measures { Contest, Group, Measure, group_count, group_size, too_late }
import ./odds { Odds }

part proofs/groups
part proofs/words

pub type Kinds = List<Kind> where 1 <= it.size <= group_count

pub type Question { pub readonly text: Text, pub readonly kinds: Kinds, pub readonly rule: Rule }
  // Each side of a contest has a kind of card to be named after.
  claim if @rule is :contest(_, sides) { sides == @kinds.size }

const suits: Kinds = [:spades, :hearts, :diamonds, :clubs]
const colors: Kinds = [:black, :red]

pub const all_questions: List<Question> = [
  which("Which suit will be most common?", :most, suits),
  which("Which suit will be rarest?", :fewest, suits),
  which("Will there be more black cards, or more red?", :most, colors),
  which("Will there be more spades, or more hearts?", :most, [:spades, :hearts]),
  which("Which ranks will be most common?", :most, [:low, :middle, :high]),
  which("From ace to 10, will more be odd or even?", :most, [:odd, :even]),
  which("Which face card will be most common?", :most, [:jacks, :queens, :kings]),
  which("Which color will be first to get three in a row?", :first_run(3), colors),
  how_many("How many face cards will there be?", :count, [:faces], [2, 3, 4]),
  how_many("How many hearts will there be?", :count, [:hearts], [2, 3, 4]),
  how_many("How many aces will there be?", :count, [:aces], [1, 2]),
  how_many("How many red kings will there be?", :count, [:red_kings], [1, 2]),
  how_many("How many cards will the biggest suit have?", :biggest_group, suits, [4, 5]),
  how_many("How long will the longest run of one color be?", :longest_run, colors, [3, 4, 5]),
  how_many("How many times will the color change?", :changes, colors, [4, 5, 6]),
  how_many("When will the second face card turn up?", :place_of(2), [:faces], [6, 8, too_late]),
  how_many("When will the fifth red card turn up?", :place_of(5), [:red], [8, 10, too_late]),
]

claim all_questions.all_distinct(question => question.text)

fn which(text: Str, contest: Contest, kinds: Kinds) -> Question {
  Question { text, kinds, rule: :contest(contest, kinds.size) }
}

fn how_many(text: Str, measure: Measure, kinds: Kinds, cuts: Cuts) -> Question {
  Question { text, kinds, rule: :measure(measure, cuts) }
}

// Each kind is a group. Cards of none of the kinds go in the last group, which is then free.
pub fn Question.group_of(self, card: Card) -> Group {
  @kinds.find_where(kind => kind.has(card)) else (group_count - 1)
}

pub fn Question.groups_of(self, cards: [Card]) -> List<Group> { cards.map(card => @group_of(card)) }

pub fn Question.is_about(self, card: Card) -> Bool { @kinds.any(kind => kind.has(card)) }

// `unseen` has the cards that are face down, along with the rest of the deck.
pub fn Question.odds(self, face_up: [Card], unseen: [Card]) -> Odds {
  require face_up.size <= hand_size
  claim result.deals.size == @rule.answer_count()
  claim every answer, deals in result.deals {
    deals == winning_deals(@rule, @groups_of(face_up), @groups_of(unseen), answer)
  }

  claim every answer, deals in result.deals { deals == @exact_count(face_up, unseen, answer) }
  claim every deals in result.deals { deals >= 0 }
  claim result.deals.sum() == possible_deals(unseen.size, hand_size - face_up.size)

  Odds { deals: count_deals(@rule, @groups_of(face_up), @groups_of(unseen)) }
}

// The number of deals from these cards that make the answer right.
pub spec fn Question.exact_count(self, face_up: [Card], unseen: [Card], answer: Int) -> Int {
  winning_deals(
    @rule,
    face_up.map(card => @group_of(card)),
    unseen.map(card => @group_of(card)),
    answer,
  )
}

// The counts give away nothing about where in the deck each unseen card lies.
pub proof fn counts_hide_the_order(question: Question, face_up: [Card], a: [Card], b: [Card]) {
  require is_permutation(a, b)
  claim every answer in 0..question.rule.answer_count() {
    question.exact_count(face_up, a, answer) == question.exact_count(face_up, b, answer)
  } by {
    counting.unseen_order_is_ignored(
      question.rule,
      face_up.map(card => question.group_of(card)),
      a.map(card => question.group_of(card)),
      b.map(card => question.group_of(card)),
      answer,
    )
  }
}

pub proof fn odds_hide_the_order(question: Question, face_up: [Card], a: [Card], b: [Card]) {
  require face_up.size <= hand_size, is_permutation(a, b)
  claim question.odds(face_up, a) == question.odds(face_up, b)

  counts_hide_the_order(question, face_up, a, b)
}

// The kind of card that an answer backs, in a contest.
pub fn Question.kind_for(self, answer: Int) -> Kind? {
  if @rule is :contest(_, _) { @kinds.get(answer) } else { none }
}

pub fn Question.is_tie(self, answer: Int) -> Bool {
  @rule is :contest(_, sides) and answer == sides
}

pub fn Question.label(self, answer: Int) -> Text {
  match @rule {
    :contest(_, sides) if answer < sides => @kinds[answer].label
    :contest(:first_run(_), _) => "Neither"
    :contest(_, _) => "A tie"
    :measure(measure, cuts) => {
      least = if answer == 0 { 0 } else { cuts[answer - 1] }
      most = cuts.get(answer).map(cut => cut - 1)
      if measure is :place_of(_) { places_label(least, most) } else { amount_label(least, most) }
    }
  }
}

// On every hand, the answer that the rule finds right is the only one whose words are true.
pub proof fn words_are_true(question: Question, hand: [Card], answer: Int) {
  require all_questions.has(question), hand.size == hand_size
  require 0 <= answer < question.rule.answer_count()
  claim is_true(question.text, question.label(answer), hand)
    == is_right(question.rule, question.groups_of(hand), answer)

  match question.rule {
    :contest(:first_run(_), _) => race_words(question, hand, answer)
    :contest(_, _) => contest_words(question, hand, answer)
    :measure(:longest_run, _) => run_words(question, hand, answer)
    :measure(:place_of(_), _) => place_words(question, hand, answer)
    :measure(_, _) => amount_words(question, hand, answer)
  }
}

fn amount_label(least: Int, limit: Int?) -> Text {
  most = limit else return "{least} or more"
  if most == 0 { return "None" }
  if most == least { return "Exactly {most}" }
  if least == 0 { "{most} or fewer" } else { "{least} to {most}" }
}

fn places_label(first: Int, limit: Int?) -> Text {
  last = limit else return "It won't"
  if last == first { return "Card {last}" }
  if first == 0 { "By card {last}" } else { "Cards {first} to {last}" }
}
