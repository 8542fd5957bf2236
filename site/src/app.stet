import ./session
import ./views/stage { Stage }

view Page() {
  <div class="page dark">
    if session.game is some(game) {
      <Stage game={game}/>
    } else {
      <button class="primary" on.click={session.start()}>"Deal the cards"</button>
    }
  </div>
}
