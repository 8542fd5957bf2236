// A round as it's played against the clock, in which turns run out and cards turn. What the rivals
// want is in rivals.stet, and how long a card is due in pacing.stet.
import ./pacing { has_hope, time_for_card }
import ./players { Players }
import ./rivals { is_doubtful, is_tempted, looks_wrong, tempts }
import ./rounds { Buzz, Round, Seat, Turn, keeps_each_buzz }
import ./timer { Timer }

part proofs/no_peeking

pub const time_to_choose = 6s
const rival_time_to_choose = 1s

pub type Play {
  pub readonly round: Round,
  pub readonly card_timer: Timer,
  pub readonly choice_timer: Timer = Timer { length: time_to_choose },
  pub readonly players: Players,
  pub readonly card_time: Duration,
}
  // A rival that has buzzed still has its answer in mind.
  claim if @round.turn is some(turn) and @players[turn.seat] is :rival(_) {
    rivals.wanted_answer(@round, @players, @card_timer, turn) is not none
  }
  // No card is hurried while a person could still win, by a free answer or by a doubt.
  claim if has_hope(@round, @players) { @card_timer.length >= @card_time }
  // Cards turn one at a time and wait for whoever is choosing, and no buzz is taken back.
  claim every method {
    identical(@round.deal, old @round.deal)
      and @round.allows_doubts == old @round.allows_doubts
      and 0 <= @round.turned - old @round.turned <= (if old @round.turn is none { 1 } else { 0 })
      and keeps_each_buzz(old @round, @round)
  }

// The first card waits for an extra `reading_time`.
pub fn Play.new(
  take round: Round,
  players: Players,
  card_time: Duration,
  reading_time: Duration,
) -> Play {
  require round.turn is none, reading_time >= 0s

  Play { round, card_timer: Timer { length: card_time + reading_time }, players, card_time }
}

pub fn Play.is_finished(self) -> Bool { @round.is_over() and @card_timer.is_done() }

pub fn Play.is_person(self, seat: Seat) -> Bool { @players[seat] is :person(_) }

// These three are for people, who can't buzz, doubt or choose for a rival.
pub fn Play.buzz(edit self, seat: Seat) {
  claim if @players[seat] is :person(_) and old @round.can_buzz(seat) {
    @round.turn == Turn { seat } and @choice_timer == Timer { length: 6s }
  } else {
    identical(self, old self)
  }

  if @is_person(seat) { @start_turn(Turn { seat }, time_to_choose) }
}

pub fn Play.doubt(edit self, seat: Seat) {
  claim if @players[seat] is :person(_) and old @round.can_doubt(seat) {
    @round.turn == Turn { seat, is_doubt: true } and @choice_timer == Timer { length: 6s }
  } else {
    identical(self, old self)
  }

  if @is_person(seat) { @start_turn(Turn { seat, is_doubt: true }, time_to_choose) }
}

pub fn Play.choose(edit self, answer: Int) {
  claim if old @round.turn is some(turn)
      and @players[turn.seat] is :person(_)
      and old @round.is_offered(answer) {
    @round.buzzes[turn.seat] == Buzz { turned: old @round.turned, answer, is_doubt: turn.is_doubt }
  } else {
    identical(self, old self)
  }

  turn = @round.turn else return
  if not @is_person(turn.seat) or not @round.is_offered(answer) { return }
  @round.choose(answer)

  // Someone may take a hopeless answer during a hurried card, which gives the others one to doubt.
  // So the card can gain time, though it never loses any.
  @card_timer.length = max(@card_timer.length, time_for_card(@round, @players, @card_time))
}

// At most one thing happens in a call, so `time` should be a small step.
pub fn Play.advance(edit self, time: Duration) {
  // Time makes only a tempted rival buzz, and only a doubtful one that isn't tempted doubt. No card
  // turns until every such rival has.
  claim if old @round.turn is none and @round.turn is some(turn) {
    if turn.is_doubt {
      is_doubtful(old @round, @players, turn.seat)
        and not is_tempted(old @round, @players, turn.seat)
    } else {
      is_tempted(old @round, @players, turn.seat)
    }
  }

  claim if @round.turned > old @round.turned {
    every seat: Seat {
      not is_tempted(old @round, @players, seat) and not is_doubtful(old @round, @players, seat)
    }
  }

  // It picks no answer but one that a rival wants or doubts, so it never chooses for a person.
  claim every seat: Seat {
    if (old @round.buzzes)[seat] is none and @round.buzzes[seat]?.answer is some(answer) {
      if @round.buzzes[seat]?.is_doubt == true {
        looks_wrong(old @round, @players, seat, answer)
      } else {
        tempts(old @round, @players, seat, answer)
      }
    }
  }

  // Time changes nothing in a round that's over.
  claim if old @round.is_over() { identical(@round, old @round) }

  // A rival never throws its buzz away by giving no answer.
  claim if old @round.turn is some(turn) and @players[turn.seat] is :rival(_) {
    @round.turn == turn or @round.buzzes[turn.seat]?.answer is not none
  }

  // A turn lasts until its time is up, and no longer.
  claim if old @round.turn is not none {
    @choice_timer == Timer { ..old @choice_timer, elapsed: old @choice_timer.elapsed + time }
      and (@round.turn is none) == (@choice_timer.elapsed >= @choice_timer.length)
      and @card_timer == old @card_timer
  }

  // Unless someone buzzes, a hidden card turns just when its time is up.
  claim if old @round.turn is none and @round.turn is none and not old @round.is_over() {
    (@round.turned > old @round.turned)
      == (old @card_timer.elapsed + time >= old @card_timer.length)
  }

  claim if old @round.turn is none and @round.turned == old @round.turned {
    @card_timer == Timer { ..old @card_timer, elapsed: old @card_timer.elapsed + time }
  }

  if @round.turn is some(turn) {
    @choice_timer.elapsed += time
    if @choice_timer.is_done() {
      spec before = @round
      @round.choose(rivals.wanted_answer(@round, @players, @card_timer, turn))
      prove if has_hope(@round, @players) { has_hope(before, @players) }
    }

    return
  }

  @card_timer.elapsed += time
  if rivals.wanted_turn(@round, @players, @card_timer) is some(turn) {
    @start_turn(turn, rival_time_to_choose)
  } else if @card_timer.is_done() and not @round.is_over() {
    @round.turn_card()
    @card_timer = Timer { length: time_for_card(@round, @players, @card_time) }
  }
}

fn Play.start_turn(edit self, turn: Turn, length: Duration) {
  proved require @is_person(turn.seat)
    or rivals.wanted_answer(@round, @players, @card_timer, turn) is not none
  claim if old @round.can_start(turn) { @round.turn == turn }

  if not @round.can_start(turn) { return }
  @round.start_turn(turn)
  @choice_timer = Timer { length }
}
