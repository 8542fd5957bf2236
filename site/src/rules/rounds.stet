// The rules of buzzing, doubting and scoring for one question. Nothing here knows about time.
import ./cards { Card, hand_size }
import ./deals { Deal, Turned }
import ./odds { Chance, Odds }

pub const seat_count = 4

pub type Seat = Int where 0 <= it < seat_count

pub const all_seats: [Seat; seat_count] = [0, 1, 2, 3]

// A right answer wins this, and a wrong one loses as much. So a buzz is worth making only at better
// than even odds, and the host asks no question that starts with those.
pub fn prize(turned: Turned) -> Int { 100 - 10 * turned }

claim prize(0) == 100 and every turned in 0..hand_size { prize(turned) - prize(turned + 1) == 10 }

// A buzz takes a free answer, or doubts a taken one. `answer` is none if the player ran out of time
// to choose one.
pub data Buzz { turned: Turned, answer: Int?, is_doubt: Bool = false }

pub fn Buzz.stake(self) -> Int {
  claim (if @is_doubt { 2 * result } else { result }) == prize(@turned)

  if @is_doubt { prize(@turned) / 2 } else { prize(@turned) }
}

// A seat that has buzzed, and has yet to pick the answer to take or to doubt.
pub data Turn { seat: Seat, is_doubt: Bool = false }

pub type Round {
  pub readonly deal: Deal,
  pub readonly allows_doubts: Bool,
  pub readonly turned: Turned = 0,
  pub readonly turn: Turn? = none,
  pub readonly buzzes: [Buzz?; seat_count] = [none; seat_count],
}
  // No two seats have the same answer.
  claim every a in 0..seat_count {
    every b in 0..a {
      answer_taken(@buzzes[a]) is none or answer_taken(@buzzes[a]) != answer_taken(@buzzes[b])
    }
  }
  claim every buzz in @buzzes {
    if answer_taken(buzz) is some(answer) { 0 <= answer < @deal.answer_count() }
  }
  // Whoever has the turn has an answer left to choose.
  claim if @turn is some(turn) {
    if turn.is_doubt {
      any buzz in @buzzes { answer_taken(buzz) is not none }
    } else {
      @buzzes.count(buzz => answer_taken(buzz) is not none) < @deal.answer_count()
    }
  }
  // Only a taken answer is doubted, and none is if doubts aren't allowed.
  claim every buzz in @buzzes {
    if answer_doubted(buzz) is some(answer) { not is_free(@buzzes, answer) }
  }
  claim @allows_doubts
    or (@turn?.is_doubt != true and every buzz in @buzzes { buzz?.is_doubt != true })
  // Nobody buzzes twice, or after the last card.
  claim if @turn is some(turn) { @buzzes[turn.seat] is none and @turned < hand_size }
  claim every buzz in @buzzes {
    if buzz is some(made) { made.turned < hand_size and made.turned <= @turned }
  }
  claim every method { keeps_each_buzz(old self, self) }

// No buzz is taken back or made again, and one of one kind never becomes the other.
pub spec fn keeps_each_buzz(was: Round, now: Round) -> Bool {
  (every seat, buzz in was.buzzes { buzz is none or now.buzzes[seat] == buzz })
    and if was.turn is some(turn) {
      now.turn == turn or now.buzzes[turn.seat]?.is_doubt == turn.is_doubt
    }
}

// A doubt takes no answer.
fn answer_taken(buzz: Buzz?) -> Int? {
  made = try buzz
  if made.is_doubt { none } else { made.answer }
}

fn answer_doubted(buzz: Buzz?) -> Int? {
  made = try buzz
  if made.is_doubt { made.answer } else { none }
}

pub fn Round.new(take deal: Deal, allows_doubts: Bool = false) -> Round {
  Round { deal, allows_doubts }
}

pub fn Round.is_over(self) -> Bool { @turned == hand_size }

pub fn Round.face_up(self) -> [Card] {
  // Just the cards that have been turned are on show, and every other counts as unseen.
  claim result.size == @turned and result + @unseen() == @deal.cards
  claim if @is_over() { result == @deal.hand() }

  @deal.cards[..@turned]
}

pub fn Round.unseen(self) -> [Card] { @deal.cards[@turned..] }
pub fn Round.odds(self) -> read Odds { @deal.odds[@turned] }

pub fn Round.holder(self, answer: Int) -> Seat? {
  claim if result is some(seat) { answer_taken(@buzzes[seat]) == answer }
  claim if result is none {
    every buzz in @buzzes { answer_taken(buzz) != answer }
  }

  try @buzzes.find_where(buzz => answer_taken(buzz) == answer)
}

pub fn Round.is_open(self, answer: Int) -> Bool {
  claim result == (0 <= answer < @deal.question.rule.answer_count() and is_free(@buzzes, answer))

  0 <= answer < @deal.answer_count() and @holder(answer) is none
}

pub fn Round.open_answers(self) -> List<Int> {
  claim every answer: Int { result.has(answer) == @is_open(answer) }

  @deal.answers().filter(answer => @is_open(answer))
}

pub fn Round.is_taken(self, answer: Int) -> Bool {
  claim result == not is_free(@buzzes, answer)

  @holder(answer) is not none
}

pub fn Round.taken_answers(self) -> List<Int> {
  claim every answer: Int { result.has(answer) == @is_taken(answer) }

  @deal.answers().filter(answer => @is_taken(answer))
}

pub fn Round.doubters(self, answer: Int) -> List<Seat> {
  all_seats.filter(seat => answer_doubted(@buzzes[seat]) == answer)
}

// Whether the seat has its buzz left, and a free answer to use it on.
pub fn Round.has_answer_to_take(self, seat: Seat) -> Bool {
  taken = @buzzes.count(buzz => answer_taken(buzz) is not none)
  not @is_over() and @buzzes[seat] is none and taken < @deal.answer_count()
}

// Whether the seat has its buzz left, and a taken answer to use it on.
pub fn Round.has_answer_to_doubt(self, seat: Seat) -> Bool {
  is_any_taken = @buzzes.any(buzz => answer_taken(buzz) is not none)
  @allows_doubts and not @is_over() and @buzzes[seat] is none and is_any_taken
}

pub fn Round.is_in_play(self, seat: Seat) -> Bool {
  @has_answer_to_take(seat) or @has_answer_to_doubt(seat)
}

pub fn Round.can_buzz(self, seat: Seat) -> Bool { @turn is none and @has_answer_to_take(seat) }

pub fn Round.can_doubt(self, seat: Seat) -> Bool {
  claim result
    == (@allows_doubts
      and @turn is none
      and @turned < hand_size
      and @buzzes[seat] is none
      and any answer in 0..@deal.answer_count() { not is_free(@buzzes, answer) })

  prove every buzz in @buzzes {
    if answer_taken(buzz) is some(answer) {
      0 <= answer < @deal.answer_count() and not is_free(@buzzes, answer)
    }
  }

  @turn is none and @has_answer_to_doubt(seat)
}

pub fn Round.can_start(self, turn: Turn) -> Bool {
  if turn.is_doubt { @can_doubt(turn.seat) } else { @can_buzz(turn.seat) }
}

// Does nothing if the seat can't have that turn now.
pub fn Round.start_turn(edit self, turn: Turn) {
  claim identical(self, Round { ..old self, turn: @turn })
  claim @turn == if old @can_start(turn) { some(turn) } else { old @turn }

  // Whoever buzzed first keeps the turn.
  claim if old @turn is some(first) { @turn == first }

  // A seat's first buzz gets the turn if a card is still hidden, and there's an answer to pick.
  claim if old @turn is none {
    (@turn == turn)
      == (@turned < hand_size
        and @buzzes[turn.seat] is none
        and any answer in 0..@deal.answer_count() {
          if turn.is_doubt {
            @allows_doubts and not is_free(@buzzes, answer)
          } else {
            is_free(@buzzes, answer)
          }
        })
  }

  proof few_holders_leave_an_answer(self)
  if @can_start(turn) { @turn = turn }
}

pub proof fn few_holders_leave_an_answer(round: Round) {
  spec count = round.deal.answer_count()
  claim (round.buzzes.count(buzz => answer_taken(buzz) is not none) < count)
    == any answer in 0..count { is_free(round.buzzes, answer) }

  // There are at most five answers, so the prover can try each.
  prove (round.buzzes.count(buzz => answer_taken(buzz) is not none) < count)
    == any answer in [0, 1, 2, 3, 4] { answer < count and is_free(round.buzzes, answer) }
}

spec fn is_free(buzzes: [Buzz?; seat_count], answer: Int) -> Bool {
  every buzz in buzzes { answer_taken(buzz) != answer }
}

// A doubt's turn offers just the taken answers. At any other time, just the free ones are on offer.
pub fn Round.is_offered(self, answer: Int) -> Bool {
  if @turn?.is_doubt == true { @is_taken(answer) } else { @is_open(answer) }
}

// Whoever has the turn takes or doubts the answer, or with none, ends their turn without one. Does
// nothing if the answer isn't on offer.
pub fn Round.choose(edit self, answer: Int?) {
  spec is_allowed = if answer is some(wanted) {
    if old @turn?.is_doubt == true { old @is_taken(wanted) } else { old @is_open(wanted) }
  }

  claim @turned == old @turned and identical(@deal, old @deal)
  claim @allows_doubts == old @allows_doubts
  claim @turn == if is_allowed { none } else { old @turn }
  claim every seat, buzz in @buzzes {
    if is_allowed and old @turn is some(turn) and turn.seat == seat {
      buzz == Buzz { turned: @turned, answer, is_doubt: turn.is_doubt }
    } else {
      buzz == (old @buzzes)[seat]
    }
  }

  turn = @turn else return
  if answer is some(wanted) and not @is_offered(wanted) { return }
  @buzzes[turn.seat] = Buzz { turned: @turned, answer, is_doubt: turn.is_doubt }
  @turn = none
}

// The cards wait for someone who's choosing, so that a buzz never buys a look at the next one.
pub fn Round.turn_card(edit self) {
  claim identical(self, Round { ..old self, turned: @turned })
  claim @turned == if @turn is none { min(old @turned + 1, hand_size) } else { old @turned }

  if @turn is none and not @is_over() { @turned += 1 }
}

pub fn Round.points(self, seat: Seat) -> Int {
  spec right = @deal.right_answer()
  claim match @buzzes[seat] {
    some(buzz) if @is_over() and buzz.is_doubt => 2 * result.abs() == prize(buzz.turned)
    some(buzz) if @is_over() and buzz.answer == right => result == prize(buzz.turned)
    some(buzz) if @is_over() => result == -prize(buzz.turned)
    else => result == 0
  }

  // The one seat that holds the right answer gains, and so does each that doubted a wrong one.
  // Nobody else does.
  claim (result > 0)
    == (@is_over()
      and (@holder(right) == seat
        or (answer_doubted(@buzzes[seat]) is some(answer) and answer != right)))

  buzz = @buzzes[seat] else return 0
  if not @is_over() { return 0 }
  answer = buzz.answer else return -buzz.stake()
  is_right = answer == @deal.right_answer()
  has_won = if buzz.is_doubt { not is_right } else { is_right }
  if has_won { buzz.stake() } else { -buzz.stake() }
}

// What a buzz pays doesn't depend on anyone else's, so no doubt can change it.
pub proof fn others_change_no_pay(a: Round, b: Round, seat: Seat) {
  require identical(a.deal, b.deal), a.turned == b.turned, a.buzzes[seat] == b.buzzes[seat]
  claim a.points(seat) == b.points(seat)
}

// The true chance that the seat's buzz would win, at the moment that it was made.
pub fn Round.chance_taken(self, seat: Seat) -> Chance? {
  claim if @buzzes[seat] is some(made) and made.answer is some(answer) {
    deals = @deal.odds[made.turned].deals
    result?.out_of == deals.sum()
      and result?.deals == if made.is_doubt { deals.sum() - deals[answer] } else { deals[answer] }
  }

  buzz = try @buzzes[seat]
  chance = @deal.odds[buzz.turned].chance(try buzz.answer)
  if buzz.is_doubt { chance.opposite() } else { chance }
}

// The seats that have buzzed, from the earliest card to the latest. At each card the doubts come
// last, so that none is before the buzz that it doubts.
pub fn Round.buzz_order(self) -> List<Seat> {
  all_seats
    .filter(seat => @buzzes[seat] is not none)
    .sorted_by(seat => (@buzzes[seat]?.turned else 0, @buzzes[seat]?.is_doubt else false))
}
