// The game that's being played, and the clock that drives it.
import router
import ./keys { Move }
import ./preferences
import ./rules/games { Game }
import ./seeds { Seeds }

const tick = 50ms

pub var game: Game? = none
pub var is_paused = false

var was_question_paused = false
var tick_start = Clock.monotonic()

live is_question_open = @game is some(game) and not game.play.is_finished()
live is_running = @is_question_open and not @is_paused and not settle.running

// Once a question has been paused, its table is in view only while the clock runs.
pub live is_covered = @was_question_paused and not @is_running

live is_answer_due = not @is_paused and @game is some(game) and game.play.round.turn is not none

task keep_time {
  run while @is_running

  loop {
    @tick_start = Clock.monotonic()
    await sleep(tick)
    if edit @game is some(game) { game.advance(tick) }
  }
}

// Keys don't reach a window that has lost the focus, so the rivals would have the table alone.
task pause_when_away {
  loop {
    await Window.wait_for(["blur", "visibilitychange"])
    if @is_question_open { pause() }
  }
}

// A game isn't saved, so one slip onto F5 would end it for everyone.
task ask_before_leaving {
  run while @game is some(game) and not game.is_over

  await router.ask_before_leaving("Leave, and end this game?")
}

// Holds the game for a moment as the table appears. Otherwise the second half of a double click
// could land on an answer or a buzzer, and cost someone the prize.
action settle() {
  restart if running

  await sleep(500ms)
}

// A question counts as asked as soon as its cards are dealt.
fn remember_question() {
  if @game is some(game) and not game.is_over {
    preferences.remember(game.play.round.deal.question)
  }
}

fn uncover_table() {
  @was_question_paused = false
  settle()
}

pub fn start() {
  seed = Seeds.next()
  setup = preferences.chosen
  @game = Game(
    setup.players(),
    setup.length.questions,
    setup.pace.card_time,
    seed.number,
    stacked: seed.stacked,
    allows_doubts: setup.allows_doubts,
    held_back: preferences.recent,
  )
  remember_question()
  uncover_table()
}

pub fn make_move(move: Move, is_by_key: Bool = false) {
  if move is :pause { pause() }

  // A key can't be half of a double click, so whoever has the turn needn't wait to answer by one.
  if not (@is_running or (is_by_key and @is_answer_due)) { return }
  if edit @game is some(game) {
    if move is :buzz(seat) { game.buzz(seat) }
    if move is :doubt(seat) { game.doubt(seat) }
    if move is :choose(answer) { game.choose(answer) }
  }
}

pub fn go_on() {
  if edit @game is some(game) { game.go_on() }
  remember_question()
  uncover_table()
}

pub fn pause() {
  // The part of a tick that has passed counts too, or each pause would give a glimpse for nothing.
  // As in keep_time, a tick that's late counts for no more than one that's on time.
  if @is_running and edit @game is some(game) {
    game.advance(min(Clock.monotonic() - @tick_start, tick))
  }

  @is_paused = @game is some(game) and not game.is_over
  @was_question_paused = true
}

pub fn resume() {
  @is_paused = false
  settle()
}

pub fn leave() {
  @game = none
  @is_paused = false
}
