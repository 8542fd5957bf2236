// The rules of buzzing and scoring for one question. Nothing here knows about time.
import ./cards { Card, hand_size }
import ./deals { Deal, Turned }
import ./odds { Chance, Odds }

pub const seat_count = 4

pub type Seat = Int where 0 <= it < seat_count

pub const all_seats: [Seat; seat_count] = [0, 1, 2, 3]

// A right answer wins this, and a wrong one loses as much. So a buzz is worth making only at better
// than even odds, and the host asks no question that starts with those.
pub fn prize(turned: Turned) -> Int { 100 - 10 * turned }

claim every turned in 0..hand_size { 0 <= prize(turned + 1) < prize(turned) }
claim prize(0) == 100 and every turned in 0..hand_size { prize(turned) - prize(turned + 1) == 10 }

// `answer` is none if the player ran out of time to choose one.
pub data Buzz { turned: Turned, answer: Int? }

pub type Round {
  pub readonly deal: Deal,
  pub readonly turned: Turned = 0,
  // The seat that has buzzed, and has yet to choose an answer.
  pub readonly answering: Seat? = none,
  pub readonly buzzes: [Buzz?; seat_count] = [none; seat_count],
}
  // No two seats have the same answer.
  claim every a in 0..seat_count {
    every b in 0..a {
      answer_of(@buzzes[a]) is none or answer_of(@buzzes[a]) != answer_of(@buzzes[b])
    }
  }
  claim every buzz in @buzzes {
    if answer_of(buzz) is some(answer) { 0 <= answer < @deal.answer_count() }
  }
  // Whoever has the turn has an answer left to choose.
  claim @answering is none
    or @buzzes.count(buzz => answer_of(buzz) is not none) < @deal.answer_count()
  // Nobody buzzes twice, or after the last card.
  claim if @answering is some(seat) { @buzzes[seat] is none and @turned < hand_size }
  claim every buzz in @buzzes {
    if buzz is some(made) { made.turned < hand_size and made.turned <= @turned }
  }

fn answer_of(buzz: Buzz?) -> Int? { (try buzz).answer }

pub fn Round.new(take deal: Deal) -> Round { Round { deal } }

pub fn Round.is_over(self) -> Bool { @turned == hand_size }

pub fn Round.face_up(self) -> [Card] {
  // Just the cards that have been turned are on show, and every other counts as unseen.
  claim result.size == @turned and result + @unseen() == @deal.cards
  claim if @is_over() { result == @deal.hand() }

  @deal.cards[..@turned]
}

pub fn Round.unseen(self) -> [Card] { @deal.cards[@turned..] }
pub fn Round.odds(self) -> read Odds { @deal.odds[@turned] }

pub fn Round.holder(self, answer: Int) -> Seat? {
  claim if result is some(seat) { answer_of(@buzzes[seat]) == answer }
  claim if result is none {
    every buzz in @buzzes { answer_of(buzz) != answer }
  }

  try @buzzes.find_where(buzz => answer_of(buzz) == answer)
}

pub fn Round.is_open(self, answer: Int) -> Bool {
  claim result == (0 <= answer < @deal.question.rule.answer_count() and is_free(@buzzes, answer))

  0 <= answer < @deal.answer_count() and @holder(answer) is none
}

pub fn Round.open_answers(self) -> List<Int> {
  claim every answer: Int { result.has(answer) == @is_open(answer) }

  @deal.answers().filter(answer => @is_open(answer))
}

// Whether the seat has its buzz left, and an answer to use it on.
pub fn Round.is_in_play(self, seat: Seat) -> Bool {
  taken = @buzzes.count(buzz => answer_of(buzz) is not none)
  not @is_over() and @buzzes[seat] is none and taken < @deal.answer_count()
}

pub fn Round.can_buzz(self, seat: Seat) -> Bool { @answering is none and @is_in_play(seat) }

// Does nothing if the seat can't buzz now.
pub fn Round.buzz(edit self, seat: Seat) {
  claim identical(self, Round { ..old self, answering: @answering })
  claim @answering == if old @can_buzz(seat) { some(seat) } else { old @answering }

  // Whoever buzzed first keeps the turn.
  claim if old @answering is some(first) { @answering == first }

  // A seat's first buzz gets the turn if a card is still hidden, and an answer is still free.
  claim if old @answering is none {
    (@answering == seat)
      == (@turned < hand_size
        and @buzzes[seat] is none
        and any answer in 0..@deal.answer_count() { is_free(@buzzes, answer) })
  }

  proof few_holders_leave_an_answer(self)
  if @can_buzz(seat) { @answering = seat }
}

proof fn few_holders_leave_an_answer(round: Round) {
  spec count = round.deal.answer_count()
  claim (round.buzzes.count(buzz => answer_of(buzz) is not none) < count)
    == any answer in 0..count { is_free(round.buzzes, answer) }

  // There are at most five answers, so the prover can try each.
  prove (round.buzzes.count(buzz => answer_of(buzz) is not none) < count)
    == any answer in [0, 1, 2, 3, 4] { answer < count and is_free(round.buzzes, answer) }
}

spec fn is_free(buzzes: [Buzz?; seat_count], answer: Int) -> Bool {
  every buzz in buzzes { answer_of(buzz) != answer }
}

// Gives the answer to whoever has buzzed, or with none, ends their turn without one. Does nothing
// if the answer is taken.
pub fn Round.choose(edit self, answer: Int?) {
  spec is_allowed = if answer is some(wanted) { old @is_open(wanted) }
  claim @turned == old @turned and identical(@deal, old @deal)
  claim @answering == if is_allowed { none } else { old @answering }
  claim every seat, buzz in @buzzes {
    if is_allowed and old @answering == seat {
      buzz == Buzz { turned: @turned, answer }
    } else {
      buzz == (old @buzzes)[seat]
    }
  }

  // An answer that's locked in can't be changed.
  claim every seat, buzz in old @buzzes { buzz is none or @buzzes[seat] == buzz }

  seat = @answering else return
  if answer is some(wanted) and not @is_open(wanted) { return }
  @answering = none
  @buzzes[seat] = Buzz { turned: @turned, answer }
}

// The cards wait for someone who's choosing, so that a buzz never buys a look at the next one.
pub fn Round.turn_card(edit self) {
  claim identical(self, Round { ..old self, turned: @turned })
  claim @turned == if @answering is none { min(old @turned + 1, hand_size) } else { old @turned }

  if @answering is none and not @is_over() { @turned += 1 }
}

pub fn Round.points(self, seat: Seat) -> Int {
  claim result == match @buzzes[seat] {
    some(buzz) if @is_over() and buzz.answer == @deal.right_answer() => prize(buzz.turned)
    some(buzz) if @is_over() => -prize(buzz.turned)
    else => 0
  }

  // Only the one seat that holds the right answer gains, and it always does.
  claim (result > 0) == (@is_over() and @holder(@deal.right_answer()) == seat)

  buzz = @buzzes[seat] else return 0
  if not @is_over() { return 0 }
  if buzz.answer == @deal.right_answer() { prize(buzz.turned) } else { -prize(buzz.turned) }
}

// The true chance of the seat's answer, at the moment of its buzz.
pub fn Round.chance_taken(self, seat: Seat) -> Chance? {
  buzz = try @buzzes[seat]
  @deal.odds[buzz.turned].chance(try buzz.answer)
}

// The seats that have buzzed, from the earliest card to the latest.
pub fn Round.buzz_order(self) -> List<Seat> {
  all_seats
    .filter(seat => @buzzes[seat] is not none)
    .sorted_by(seat => @buzzes[seat]?.turned else 0)
}
