// The game that's being played, and the clock that drives it.
import ./keys { Move }
import ./preferences
import ./rules/games { Game }

const tick = 50ms

pub var game: Game? = none

live is_running = @game is some(game) and not game.play.is_finished()

task keep_time {
  run while @is_running

  loop {
    await sleep(tick)
    if edit @game is some(game) { game.advance(tick) }
  }
}

pub fn start() {
  seed = Random.below(1 << 52)
  setup = preferences.chosen
  @game = Game(setup.players(), setup.length.questions, setup.pace.card_time, seed)
}

pub fn make_move(move: Move) {
  if edit @game is some(game) {
    match move {
      :buzz(seat) => game.buzz(seat)
      :choose(answer) => game.choose(answer)
    }
  }
}

pub fn go_on() {
  if edit @game is some(game) { game.go_on() }
}

pub fn leave() { @game = none }
