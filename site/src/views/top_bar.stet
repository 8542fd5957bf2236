// The bar above a game, and the dialog that it pauses to.
import icons { Icon }
import widgets/dialog
import widgets/shortcuts
import ../keys
import ../rules/games { Game }
import ../rules/players { Players }
import ../rules/rounds { all_seats }
import ../session
import ../sound { Speaker }
import ./answer_keys { AnswerKeys }

pub view TopBar(game: Game) {
  <header>
    <h1><em>"Buzz"</em> <span class="wide-only">" Before You Know"</span></h1>
    <p class="progress">
      if game.is_over {
        "Game over"
      } else {
        "Question {game.question_number()} of {game.question_count}"
      }
    </p>
    <div class="tools">
      <Speaker/>
      <button class="ghost small" disabled={game.is_over} on.click={session.pause()}>
        <Icon name={icons.pause}/>"Pause"
      </button>
    </div>
  </header>
  if session.is_paused { <Paused game={game}/> }
}

view Paused(game: Game) {
  var is_quitting = false

  if @is_quitting {
    <ConfirmQuit on.answer={if value { session.leave() } else { @is_quitting = false }}/>
  } else {
    <PauseMenu game={game} on.quit={@is_quitting = true}/>
  }
}

// The key that opened a dialog may still be down, and its repeats mustn't close it.
fn ignore_repeat(press: KeyEvent) {
  if press.repeat and press.key is "Escape" | "Enter" { press.prevent_default() }
}

view PauseMenu(game: Game, on.quit) {
  <dialog.AlertDialog
    class="paused"
    aria-label="Paused"
    on.close={session.resume()}
    on.keydown={ignore_repeat(event)}
  >
    <h2>"Paused"</h2>
    <PeoplesKeys players={game.players} allows_doubts={game.allows_doubts}/>
    <shortcuts.Sheet
      commands={keys.commands(game).filter(command => command.id is :choose(_) | :pause)}
    />
    <footer>
      <button on.click={on.quit()}>"Quit this game"</button>
      <button class="primary" autofocus on.click={session.resume()}>"Resume"</button>
    </footer>
  </dialog.AlertDialog>
}

// Stet drops the second half of a double click that lands here. For a slower one, see top_bar.css.
view ConfirmQuit(on.answer: Bool) {
  <dialog.AlertDialog
    class="paused"
    aria-label="End this game?"
    on.close={on.answer(false)}
    on.keydown={ignore_repeat(event)}
  >
    <h2>"End this game?"</h2>
    <footer>
      <button class="primary" autofocus on.click={on.answer(false)}>"Keep playing"</button>
      <button on.click={on.answer(true)}>"End the game"</button>
    </footer>
  </dialog.AlertDialog>
}

view PeoplesKeys(players: Players, allows_doubts: Bool) {
  <ul class="people" aria-label="Each person's keys">
    for seat in all_seats {
      :person(name) = players[seat] else continue
      <li>
        <b>{name}</b>
        <span>
          "Buzz " <shortcuts.KeyCaps keys={keys.buzz_key(seat)}/>
          if allows_doubts { " Doubt " <shortcuts.KeyCaps keys={keys.doubt_key(seat)}/> }
          " Answer " <AnswerKeys players={players} seat={seat}/>
        </span>
      </li>
    }
  </ul>
}
