import ../rules/helpers { doubting_round }
import ../rules/rounds { Buzz, Turn }

// Each seat lets up to three cards turn, and then takes this answer, or doubts it if it's taken.
test "every buzz has one mark, at its own card, and they go from the top down" (
  start: Turned,
  moves: [(u8, u8); 4],
) {
  var round = doubting_round()
  for _ in 0..start { round.turn_card() }
  for seat, (cards, pick) in moves {
    for _ in 0..cards % 4 { round.turn_card() }
    answer = Int(pick % 3)
    round.start_turn(Turn { seat, is_doubt: round.is_taken(answer) })
    round.choose(answer)
  }

  var seats = List<Seat>()
  for turned in 0..hand_size {
    marks = marks_at(round, turned)
    for at, mark in marks {
      expect round.buzzes[mark.seat]
        == Buzz { turned, answer: mark.answer, is_doubt: mark.is_doubt }
      expect marks[..at].all(above => above.y <= mark.y)
      seats.push(mark.seat)
    }
  }

  expect seats.sorted() == round.buzz_order().sorted()
}
