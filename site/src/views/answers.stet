// The answers on offer, and who has taken each.
import ../keys { answer_key }
import ../preferences
import ../rules/games { Game }
import ../rules/players { Players }
import ../rules/questions { Question }
import ../rules/rounds { Seat, Turn }
import ../session
import ./card_art { SuitMark }
import ./portraits { Portrait }
import ./words { side_progress }

// An answer keeps its color in the replay's graph. A suit's is as near its own as the table allows.
pub fn answer_color(question: Question, answer: Int) -> Literal {
  if question.is_tie(answer) { "#d9d2e9" } else { color_at(answer) }
}

table color_at(answer: Int) -> Literal {
  0    => "#7cbcff"
  1    => "#ff7f86"
  2    => "#ffb84d"
  else => "#7fe3a3"
}

pub view AnswerName(question: Question, answer: Int) {
  <span class="answer-name" style.color={answer_color(question, answer)}>
    if question.kind_for(answer)?.suit is some(suit) { <SuitMark suit={suit}/> }
    {question.label(answer)}
  </span>
}

pub view Answers(game: Game) {
  <div class="answers" role="group" aria-label="Answers">
    for answer in game.play.round.deal.answers() { <Answer game={game} answer={answer}/> }
  </div>
}

// A finger that has pressed an answer, and whose turn it was at that moment.
data Touch { finger: Int, turn: Turn? }

view Answer(game: Game, answer: Int) {
  live round = game.play.round
  live question = @round.deal.question
  live is_right = @round.is_over() and @round.deal.right_answer() == answer
  live turn = game.persons_turn()
  live can_pick = @turn is not none and @round.is_offered(answer)

  // A browser sends no click while another finger is on the screen, as it often is at a shared one.
  // So a finger picks the answer as it lifts, if it's still the turn in which it came down.
  var touch: Touch? = none

  fn lift(finger: PointerEvent) {
    is_inside = 0.0 <= finger.x <= finger.width and 0.0 <= finger.y <= finger.height
    is_same_turn = @touch == Touch { finger: finger.id, turn: @turn }
    if is_inside and is_same_turn { session.make_move(:choose(answer)) }
  }

  <button
    class="answer"
    class.taken={not @round.is_open(answer)}
    class.barred={@turn?.is_doubt == true and not @can_pick}
    class.right={@is_right}
    class.wrong={@round.is_over() and not @is_right}
    style.--tone={answer_color(@question, answer)}
    disabled={not @can_pick}
    on.click={session.make_move(:choose(answer))}
    on.pointerdown={if event.touch { @touch = Touch { finger: event.id, turn: @turn } }}
    on.pointerup={lift(event)}
  >
    <span class="tags">
      if (@can_pick or @round.is_open(answer)) and answer_key(game, answer) is some(key) {
        <kbd>{key.upper_ascii()}</kbd>
      }
      if @round.holder(answer) is some(seat) {
        <span class="holder">
          <Portrait player={game.players[seat]} seat={seat}/>
          <span>{game.players[seat].title()}</span>
        </span>
      }
    </span>
    <AnswerName question={@question} answer={answer}/>
    if side_progress(@round, answer) is some(count) { <span class="so-far">{count}</span> }
    if preferences.chosen.shows_chances {
      <b class="chance">{@round.odds().chance(answer).text()}</b>
    }
    <Doubters players={game.players} seats={@round.doubters(answer)}/>
  </button>
}

view Doubters(players: Players, seats: List<Seat>) {
  if seats.is_empty() { return }
  <span class="doubters">
    "Doubted by "
    for seat in seats {
      <span class="doubter">
        <Portrait player={players[seat]} seat={seat}/>
        <span>{players[seat].title()}</span>
      </span>
    }
  </span>
}
