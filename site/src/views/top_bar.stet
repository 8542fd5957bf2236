// The bar above a game, and the dialog that it pauses to.
import icons { Icon }
import widgets/dialog
import widgets/shortcuts
import ../keys
import ../rules/games { Game }
import ../session
import ../sound { Speaker }

pub view TopBar(game: Game) {
  <header>
    <h1><em>"Buzz"</em> <span class="wide-only">" Before You Know"</span></h1>
    <p class="progress">
      if game.is_over {
        "Game over"
      } else {
        "Question {game.question_number()} of {game.question_count}"
      }
    </p>
    <div class="tools">
      <Speaker/>
      <button class="ghost small" disabled={game.is_over} on.click={session.pause()}>
        <Icon name={icons.pause}/>"Pause"
      </button>
    </div>
  </header>
  if session.is_paused { <Paused game={game}/> }
}

// The Esc that opened this may still be down, and its repeats mustn't close it.
view Paused(game: Game) {
  <dialog.AlertDialog
    class="paused"
    aria-label="Paused"
    on.close={session.resume()}
    on.keydown={if event.repeat and event.key == "Escape" { event.prevent_default() }}
  >
    <h2>"Paused"</h2>
    <shortcuts.Sheet commands={keys.commands(game)}/>
    <footer>
      <button on.click={session.leave()}>"Quit this game"</button>
      <button class="primary" autofocus on.click={session.resume()}>"Resume"</button>
    </footer>
  </dialog.AlertDialog>
}
