// A person's five answer keys, in a row.
import widgets/shortcuts { KeyCaps }
import ../keys { answer_keys }
import ../rules/players { Players }
import ../rules/rounds { Seat }

pub view AnswerKeys(players: Players, seat: Seat) {
  <span class="answer-keys" role="group" aria-label="Answer keys">
    for key in answer_keys(players, seat) { <KeyCaps keys={key}/> }
  </span>
}
