// The game's sounds, which are all made on the spot.
import browser
import icons { Icon }
import ./preferences
import ./rules/cards { hand_size }
import ./rules/rounds { Round, Seat }
import ./session

type Cue = card(turned: Int) | buzz(Seat) | locked_in | won | unclaimed

// Each seat's buzzer has its own note, so that people can hear who got in first.
const buzzer_pitches = [196.0, 247.0, 294.0, 392.0]

// A browser allows sound only after a click or a key press, so this is made for the first note.
var audio: AudioContext? = none

live cue = session.game.map(game => latest_cue(game.play.round))

fn latest_cue(round: Round) -> Cue {
  if round.turn is some(turn) { return :buzz(turn.seat) }
  if round.is_over() {
    return if round.holder(round.deal.right_answer()) is none { :unclaimed } else { :won }
  }

  if round.buzzes.any(buzz => buzz?.turned == round.turned) {
    :locked_in
  } else {
    :card(round.turned)
  }
}

// Until the last card, the choice of sound depends only on the moves, and so gives no card away.
pub proof fn sounds_hide_the_cards(a: Round, b: Round) {
  require (a.turned, a.turn?.seat, a.buzzes) == (b.turned, b.turn?.seat, b.buzzes)
  claim a.turned == hand_size or latest_cue(a) == latest_cue(b)
}

// The button that mutes the game. Sounds play for as long as this is on the page.
pub view Speaker() {
  task follow_game {
    restart on @cue

    if @cue is some(cue) and not preferences.is_muted { play(cue) }
  }

  <button
    class="ghost small icon"
    aria-label={if preferences.is_muted { "Turn sound on" } else { "Turn sound off" }}
    on.click={preferences.set_muted(not preferences.is_muted)}
  >
    <Icon name={if preferences.is_muted { icons.volume_x } else { icons.volume_2 }}/>
  </button>
}

fn play(cue: Cue) {
  match cue {
    // The cards climb by semitones, as the tension does.
    :card(turned) => chime([330.0 * (F64(turned) / 12.0).exp2()], 0.15)
    :buzz(seat) => note(buzzer_pitches[seat], 0.0, 0.6, is_harsh: true)
    :locked_in => chime([587.0, 784.0], 0.12)
    :won => chime([523.0, 659.0, 784.0, 1047.0], 0.5)
    :unclaimed => chime([330.0, 294.0, 247.0], 0.4)
  }
}

fn chime(pitches: [F64], seconds: F64) {
  for at, pitch in pitches { note(pitch, F64(at) * 0.1, seconds) }
}

fn note(pitch: F64, delay: F64, seconds: F64, is_harsh: Bool = false) {
  if @audio is none and window.supports("AudioContext") { @audio = AudioContext() }
  context = @audio else return
  start = context.current_time + delay
  tone =
    OscillatorNode(context, frequency: pitch, type: if is_harsh { :sawtooth } else { :triangle })
  volume = GainNode(context)
  volume.gain.set_value_at_time(0.18, start)
  volume.gain.exponential_ramp_to_value_at_time(0.001, start + seconds)
  tone.connect(volume)
  volume.connect(context.destination)
  tone.start(start)
  tone.stop(start + seconds)
}
