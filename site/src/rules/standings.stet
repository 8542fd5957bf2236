// How each player did over a whole game.
import fields
import ./games { Game }
import ./rounds { Round, Seat, all_seats }

pub data Standing {
  seat: Seat,
  name: Text,
  // Players with the same score share a place.
  place: Int,
  score: Int,
  wins: Int,
  buzzes: Int,
  // What the player's buzzes would earn on average. Luck is the rest of the score.
  judgment: Int,
  luck: Int,
}

pub Standing is fields.Fields

// The best comes first.
pub fn standings(game: Game) -> List<Standing> {
  claim is_permutation(result.map(row => row.seat), all_seats)
  claim every row in result {
    row.score == game.score(row.seat) and row.judgment + row.luck == row.score
  }

  claim every row in result { row.name == game.players[row.seat].title() }
  claim every at in 1..result.size { result[at - 1].score >= result[at].score }

  // The winners are just those whom nobody has beaten.
  claim every row in result {
    (row.place == 1) == every other in all_seats { game.score(other) <= row.score }
  }

  all_seats.map(seat => standing(game, seat)).sorted_by(row => row.place)
}

fn standing(game: Game, seat: Seat) -> Standing {
  claim result.seat == seat and result.score == game.score(seat)
  claim result.name == game.players[seat].title()
  claim result.judgment + result.luck == result.score
  claim result.place == 1 + all_seats.count(other => game.score(other) > result.score)
  claim (result.place == 1) == every other in all_seats { game.score(other) <= result.score }

  rounds = game.rounds()
  score = game.score(seat)
  var expected = 0.0
  for round in rounds { expected += expected_points(round, seat) }
  judgment = expected.round().to_int() else panic("a chance isn't a number")

  Standing {
    seat,
    name: game.players[seat].title(),
    place: 1 + all_seats.count(other => game.score(other) > score),
    score,
    wins: rounds.count(round => round.points(seat) > 0),
    buzzes: rounds.count(round => round.buzzes[seat] is not none),
    judgment,
    luck: score - judgment,
  }
}

fn expected_points(round: Round, seat: Seat) -> F64 {
  buzz = round.buzzes[seat] else return 0.0
  stake = F64(buzz.stake())
  chance = round.chance_taken(seat) else return -stake
  stake * (2.0 * chance.fraction() - 1.0)
}
