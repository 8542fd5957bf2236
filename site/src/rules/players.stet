// Who can sit at the table, and how the page's own rivals decide.
import ./odds { Odds }
import ./rounds { Seat, seat_count }

// A rival buzzes once an answer's chance is above its `nerve`, in percent. It knows the exact odds,
// so to give people a chance, it first lets `delay` percent of a card's time go by. Those who
// wait for a surer thing are quicker to take it, or they would never get an answer at all. A rival
// doubts a taken answer once its chance of being wrong is above `doubt_limit`.
pub table Rival | title: Str | temper: Str | nerve: Int | doubt_limit: Int | delay: Int {
  tortoise      | "Tortoise" | "Timid"     | 80         | 95               | 45
  hare          | "Hare"     | "Reckless"  | 45         | 60               | 75
  fox           | "Fox"      | "Bold"      | 55         | 70               | 65
  owl           | "Owl"      | "Careful"   | 65         | 80               | 55
}

// The rival who has this seat when no person does.
pub fn resident(seat: Seat) -> Rival { Rival.all[seat] }

// A rival is given the odds and never the cards, so it can't peek.
pub fn Rival.choice(self, odds: Odds, open_answers: [Int]) -> Int? {
  require every answer in open_answers { 0 <= answer < odds.deals.size }
  claim if result is some(answer) {
    open_answers.has(answer) and odds.chance(answer).is_above(@nerve)
  }

  // It lets no such answer go by, and takes the likeliest.
  claim every answer in open_answers {
    match result {
      some(chosen) => odds.deals[answer] <= odds.deals[chosen]
      none => odds.deals[answer] * 100 <= odds.deals.sum() * @nerve
    }
  }

  likeliest = try open_answers.max_by(answer => odds.deals[answer])
  if odds.chance(likeliest).is_above(@nerve) { likeliest } else { none }
}

pub fn Rival.doubt(self, odds: Odds, taken_answers: [Int]) -> Int? {
  require every answer in taken_answers { 0 <= answer < odds.deals.size }
  spec total = odds.deals.sum()
  claim if result is some(answer) {
    taken_answers.has(answer) and (total - odds.deals[answer]) * 100 > total * @doubt_limit
  }

  // It lets no such answer go by, and doubts the least likely, or the first listed of equals.
  claim every answer in taken_answers {
    match result {
      some(chosen) => odds.deals[chosen] < odds.deals[answer]
        or (odds.deals[chosen] == odds.deals[answer] and chosen <= answer)
      none => (total - odds.deals[answer]) * 100 <= total * @doubt_limit
    }
  }

  weakest = try taken_answers.min_by(answer => (odds.deals[answer], answer))
  if odds.chance(weakest).opposite().is_above(@doubt_limit) { weakest } else { none }
}

pub type Player = person(name: Text) | rival(Rival)
pub type Players = [Player; seat_count]

pub fn Player.title(self) -> Str {
  match self {
    :person(name) => name
    :rival(rival) => rival.title
  }
}
