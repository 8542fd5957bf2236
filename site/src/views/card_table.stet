// A game under way: each question, and then its replay, with the players below.
import ../rules/games { Game }
import ../session
import ./replay { Replay }
import ./seats { Seats }
import ./stage { Stage }

pub view CardTable(game: Game) {
  if game.play.is_finished() {
    <Replay round={game.play.round} players={game.players}>
      <button class="primary big" autofocus on.click={session.go_on()}>
        if game.is_last_question() { "Final scores" } else { "Next question" }
      </button>
    </Replay>
  } else {
    <Stage game={game}/>
  }
  <Seats game={game}/>
}
