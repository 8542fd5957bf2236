import ../rules/helpers { doubting_round }

// Each seat lets up to three cards turn, and then takes this answer, or doubts it if it's taken.
test "wherever the buzzes fall, their marks keep apart" (start: Turned, moves: [(u8, u8); 4]) {
  var round = doubting_round()
  for _ in 0..start { round.turn_card() }
  for seat, (cards, pick) in moves {
    for _ in 0..cards % 4 { round.turn_card() }
    answer = Int(pick % 3)
    if round.is_taken(answer) { round.doubt(seat) } else { round.buzz(seat) }
    round.choose(answer)
  }

  all = marks(round)
  expect all.size == round.buzz_order().size
  for at, mark in all {
    column = F64(mark.turned) + mark.shift
    expect 0.0 <= column <= 10.0
    for other in all[..at] {
      expect (mark.y - other.y).abs() > 15.0
        or (column - F64(other.turned) - other.shift).abs() > 0.98
    }
  }
}
