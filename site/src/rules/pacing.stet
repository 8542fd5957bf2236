// How long each card stays up.
import ./cards { hand_size }
import ./players { Players }
import ./rounds { Round, Seat, all_seats }

// The cards speed up once no person has anything left to win.
const hurried_card_time = 1200ms

// The last card stays up for this long before the replay.
const closing_time = 2500ms

// True if a person has a buzz left, which could win in some deal that's still possible.
pub spec fn has_hope(round: Round, players: Players) -> Bool {
  opaque

  deals = round.deal.odds[round.turned].deals
  round.turned < hand_size
    and (any seat: Seat { players[seat] is :person(_) and round.buzzes[seat] is none })
    and any answer in 0..round.deal.answer_count() {
      if round.is_open(answer) {
        deals[answer] > 0
      } else {
        round.allows_doubts and deals[answer] < deals.sum()
      }
    }
}

// The time that the present card is due, when the chosen pace is `card_time`.
pub fn time_for_card(round: Round, players: Players, card_time: Duration) -> Duration {
  claim if has_hope(round, players) { result == card_time }

  if round.is_over() { return closing_time }
  if is_doubt_worth_waiting_for(round, players) { return card_time }
  people = all_seats.filter(seat => players[seat] is :person(_))
  are_people_done = not people.is_empty() and not people.any(seat => round.has_answer_to_take(seat))
  is_prize_gone = round.open_answers().all(answer => round.odds().chance(answer).is_impossible())
  proof rounds.few_holders_leave_an_answer(round)
  prove if has_hope(round, players) {
    any answer in 0..round.deal.answer_count() {
      round.is_open(answer) and round.odds().deals[answer] > 0
    }
  }

  prove if has_hope(round, players) { not is_prize_gone }
  prove if has_hope(round, players) { not are_people_done }
  if are_people_done or is_prize_gone { hurried_card_time } else { card_time }
}

// Whether a person could still win by a doubt.
fn is_doubt_worth_waiting_for(round: Round, players: Players) -> Bool {
  spec deals = round.deal.odds[round.turned].deals
  claim every seat: Seat {
    every answer in 0..round.deal.answer_count() {
      if players[seat] is :person(_)
          and round.has_answer_to_doubt(seat)
          and round.is_taken(answer)
          and deals[answer] < deals.sum() {
        result
      }
    }
  }

  all_seats.any(seat => players[seat] is :person(_) and round.has_answer_to_doubt(seat))
    and round.taken_answers().any(answer => not round.odds().chance(answer).is_certain())
}
