import widgets/shortcuts
import ./views/results { Results }
import ./views/top_bar { TopBar }
import ./views/lobby { Lobby }
import ./keys
import ./seeds { RandomSeeds, Seeds }
import ./session
import ./views/card_table { CardTable }

with Seeds = RandomSeeds {}

var listener = shortcuts.Listener()

fn hear_key(event: KeyEvent) {
  game = session.game else return

  // A key that's held down would otherwise buzz the moment that it could.
  if event.repeat { return }

  move = @listener.press(keys.as_meant(event), keys.commands(game)) else return
  session.make_move(move, is_by_key: true)
}

view Page() {
  <main id="top" class="page" on.keydown={hear_key(event)}>
    if session.game is some(game) {
      <TopBar game={game}/>
      if game.is_over { <Results game={game}/> } else { <CardTable game={game}/> }
    } else {
      <Lobby/>
    }
  </main>
}
