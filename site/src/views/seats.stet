// The four players along the bottom of the table, with their scores and buzzers.
import ../keys { buzz_key }
import ../rules/games { Game }
import ../rules/rounds { Seat, all_seats }
import ../session
import ./answer_keys { AnswerKeys }
import ./portraits { Portrait, seat_color }
import ./words { change_text, score_text, seat_status }

pub view Seats(game: Game) {
  <ul class="seats" aria-label="Players">
    for seat in all_seats { <Desk game={game} seat={seat}/> }
  </ul>
}

view Desk(game: Game, seat: Seat) {
  live round = game.play.round
  live player = game.players[seat]
  live points = @round.points(seat)

  <li class.answering={@round.answering == seat} style.--seat={seat_color(seat)}>
    <Portrait player={@player} seat={seat}/>
    <div class="who">
      <span class="name">{@player.title()}</span>
      <b class="score">{score_text(game.score(seat))}</b>
    </div>
    match @player {
      :rival(rival) => <span class="temper">{rival.temper}</span>
      :person(name) => {
        <Buzzer seat={seat} name={name} is_ready={@round.can_buzz(seat)}/>
        <div class="keys"><AnswerKeys players={game.players} seat={seat}/></div>
      }
    }
    <p>
      <span class="doing">{seat_status(@round, seat)}</span>
      if @points != 0 {
        <b class="stake" class.gain={@points > 0} class.loss={@points < 0}>
          {change_text(@points)}
        </b>
      } else if @round.buzzes[seat] is some(buzz) {
        <b class="stake">"±{buzz.stake()}"</b>
      }
    </p>
  </li>
}

// It buzzes as it's pressed, since a race is lost by the time that a finger lifts.
view Buzzer(seat: Seat, name: Str, is_ready: Bool) {
  <button
    class="buzzer"
    aria-label="Buzz for {name}"
    disabled={not is_ready}
    on.pointerdown={if event.button == 0 { session.make_move(:buzz(seat)) }}
    on.click={session.make_move(:buzz(seat))}
  >
    {buzz_key(seat).upper_ascii()}
  </button>
}
