// The four players along the bottom of the table, with their scores and buzzers.
import ../keys { Move, buzz_key, doubt_key }
import ../rules/games { Game }
import ../rules/rounds { Seat, all_seats }
import ../session
import ./answer_keys { AnswerKeys }
import ./portraits { Portrait, seat_color }
import ./score { Score }
import ./words { change_text, score_text, seat_status }

// The characters of a score that fit beside the portrait on a narrow desk, whose width is set by
// the rule for `long-score` in seats.css.
const short_score_length = 3

pub view Seats(game: Game) {
  <ul class="seats" aria-label="Players">
    for seat in all_seats { <Desk game={game} seat={seat}/> }
  </ul>
}

view Desk(game: Game, seat: Seat) {
  live round = game.play.round
  live player = game.players[seat]
  live points = @round.points(seat)

  <li
    class.answering={@round.turn?.seat == seat}
    class.with-doubts={game.allows_doubts}
    class.long-score={score_text(game.score(seat)).char_count() > short_score_length}
    class.has-doubted={@round.buzzes[seat]?.is_doubt else false}
    style.--seat={seat_color(seat)}
  >
    <Portrait player={@player} seat={seat}/>
    <div class="who">
      <span class="name">{@player.title()}</span>
      <Score class="score" points={game.score(seat)}/>
    </div>
    match @player {
      :rival(rival) => <span class="temper">{rival.temper}</span>
      :person(name) => {
        <Buzzer
          move={:buzz(seat)}
          class="buzzer"
          aria-label="Buzz for {name}"
          disabled={not @round.can_buzz(seat)}
        >
          {buzz_key(seat).upper_ascii()}
        </Buzzer>
        if game.allows_doubts {
          <Buzzer
            move={:doubt(seat)}
            class="doubt"
            aria-label="Doubt for {name}"
            disabled={not @round.can_doubt(seat)}
          >
            "Doubt " <b>{doubt_key(seat).upper_ascii()}</b>
          </Buzzer>
        }
        <div class="keys"><AnswerKeys players={game.players} seat={seat}/></div>
      }
    }
    <p>
      <span class="doing">{seat_status(@round, seat)}</span>
      if @points != 0 {
        <b class="stake" class.gain={@points > 0} class.loss={@points < 0}>
          {change_text(@points)}
        </b>
      } else if @round.buzzes[seat] is some(buzz) {
        <b class="stake">"±{buzz.stake()}"</b>
      }
    </p>
  </li>
}

// It buzzes as it's pressed, since a race is lost by the time that a finger lifts.
view Buzzer(move: Move, children: view(), ...button) {
  <button
    on.pointerdown={if event.button == 0 { session.make_move(move) }}
    on.click={session.make_move(move)}
    ...
  >
    children()
  </button>
}
