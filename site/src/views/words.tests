import random
import ../rules/cards { Deck }
import ../rules/deals { Deal }
import ../rules/helpers { eight_recent, play_out, question_about, recent_of, red }

// The cards face up are 4♠ K♥ K♠ 6♣ A♦ 7♣ 6♥ 2♦. The two to come are clubs.
fn after_eight_cards(words: Str) -> Round {
  var rng = random.new(4)
  var round = Round(Deal(question_about(words), Deck.shuffled(edit rng)))
  for _ in 0..8 { round.turn_card() }
  round
}

test "running counts take in only the cards that are face up" {
  expect progress(after_eight_cards("second face")) == "Face cards so far: 2"
  expect progress(after_eight_cards("many aces")) == "Aces so far: 1"
  expect progress(after_eight_cards("longest run")) == "Longest run so far: 2"
  expect progress(after_eight_cards("color change")) == "Changes so far: 5"
  expect progress(after_eight_cards("rarest")) is none

  rarest = after_eight_cards("rarest")
  expect rarest.deal.answers().filter_map(answer => side_progress(rarest, answer))
    == ["2 so far", "2 so far", "2 so far", "2 so far"]
  expect side_progress(after_eight_cards("Which ranks"), 1) == "3 so far"
  expect side_progress(after_eight_cards("three in a row"), 0) is none
}

// This question suits only some used decks. The hand begins 7♥ A♦ 10♥ 10♦ 10♠ 7♠ 2♦ 6♦.
test "the biggest suit so far takes in only the cards that are face up" {
  var rng = random.new(5)
  var deck = Deck.shuffled(edit rng)
  deck.discard_hand()
  var round = Round(Deal(question_about("biggest suit"), deck))
  for _ in 0..7 { round.turn_card() }
  expect progress(round) == "Biggest suit so far: 3"
}

test "the host says which question was skipped, and why" {
  var notes = Set<Text>()
  for seed in 0..40 { notes.add(host_note(Game([:rival(:owl); 4], 4, 1s, seed))) }
  expect notes.has("A fresh deck.")
  expect notes.has(
    "A fresh deck. I skipped “How many red kings will there be?” since “None” was already 65% likely."
  )
}

test "the host names the first skip, and counts the others" {
  game = Game([:rival(:owl); 4], 4, 1s, 39)
  expect game.skips.latest.size == 2
  expect host_note(game).ends_with("“Exactly 4” was already 51% likely. And 1 more like it.")
}

test "a skipped favorite that rounds to 50% is just over it" {
  var game = Game([:rival(:owl); 4], 4, 1s, 50)
  for _ in 0..2 {
    play_out(edit game)
    game.go_on()
  }

  odds = game.skips.latest[0].odds
  expect (odds.deals[0], odds.total()) == (118_147_341_312_000, 234_102_016_512_000)
  expect host_note(game).contains(
    "I skipped “Which ranks will be most common?” since “2 to 5” was already just over 50% likely."
  )
}

test "every skip's reason is over 50%, and as near the truth as a whole percentage can be" {
  set_time_limit(120s)
  var percents = Set<Int>()
  for seed in 0..60 {
    var game = Game([:person("Ada"); 4], 8, 50ms, seed)
    while not game.is_over {
      if game.skips.named is some(skip) {
        share = F64(skip.odds.deals.max() else 0) / F64(skip.odds.deals.sum())
        percent = (share * 100.0).round().to_int() else panic("not a number")
        figure = if percent > 50 { "{percent}%" } else { "just over 50%" }
        expect share > 0.5 and host_note(game).contains("was already {figure} likely.")
        percents.add(percent)
      }

      play_out(edit game)
      game.go_on()
    }
  }

  expect percents.has(50) and percents.has(51)
}

test "in any game, the host tells of just the first skip that's new, and counts the rest" (
  seed: u32,
  holds_back: Bool,
) {
  recent = recent_of(if holds_back { eight_recent } else { [] })
  var game = Game([:person("Ada"); 4], 12, 50ms, seed, held_back: recent), heard = ""
  while not game.is_over {
    note = host_note(game)
    unheard =
      game.skips.latest.map(skip => skip.question.text).filter(text => not heard.contains(text))
    if unheard.first() is some(text) {
      others = game.skips.latest.size - 1
      expect note.contains("I skipped “{text}”")
      expect note.ends_with(if others == 0 { "likely." } else { "And {others} more like it." })
    } else {
      expect note == "A fresh deck."
        or note == "Same deck, down to {game.play.round.deal.cards.size} cards."
    }

    heard += note
    play_out(edit game)
    game.go_on()
  }
}
