// The sentences of a replay.
import ../rules/cards { hand_size }
import ../rules/deals { Deal, Turned }
import ../rules/rounds { Round, Seat }

pub fn moment_title(deal: Deal, moment: Turned) -> Text {
  if moment == 0 {
    "Before any card"
  } else {
    "Card {moment}: the {deal.hand()[moment - 1].name()}"
  }
}

pub fn deals_summary(deal: Deal, moment: Turned) -> Text {
  hidden = hand_size - moment
  if hidden == 0 {
    return "Every card is face up, so nothing is left to chance."
  }

  unseen = deal.cards.size - moment
  ways = deal.odds[moment].total().with_commas()
  "{hidden.with_noun("more card", "more cards")} from the {unseen} unseen can fall in {ways} ways."
}

// Judges a buzz or a doubt by its odds of winning as well as by how it turned out.
pub fn verdict(round: Round, seat: Seat) -> Str {
  claim if round.chance_taken(seat) is some(taken) and 0 < taken.deals < taken.out_of {
    (result is "Well judged." | "Unlucky.") == (2 * taken.deals > taken.out_of)
      and (result is "Lucky!" | "Against the odds.") == (2 * taken.deals < taken.out_of)
  }

  chance = round.chance_taken(seat) else return "Too slow."
  if chance.is_certain() { return "A sure thing." }
  if chance.is_impossible() { return "No hope." }
  if chance.is_even() { return "A coin toss." }
  gamble_verdict(chance.is_above(50), round.points(seat) > 0)
}

table gamble_verdict(was_likely: Bool, has_won: Bool) -> Str {
  true  | true  => "Well judged."
  true  | false => "Unlucky."
  false | true  => "Lucky!"
  false | false => "Against the odds."
}

pub fn buzz_story(round: Round, name: Str, seat: Seat) -> Text {
  buzz = round.buzzes[seat] else return "{name} didn't buzz."
  time = if buzz.turned == 0 { "before any card" } else { "after card {buzz.turned}" }
  answer = buzz.answer else {
    if buzz.is_doubt { return "{name} doubted {time}, and picked no answer." }
    return "{name} buzzed {time}, and gave no answer."
  }

  label = round.deal.question.label(answer)
  chance = round.deal.odds[buzz.turned].chance(answer).text()
  if buzz.is_doubt {
    "{name} doubted “{label}” {time}, when it stood at {chance}."
  } else {
    "{name} took “{label}” {time}, at {chance}."
  }
}
