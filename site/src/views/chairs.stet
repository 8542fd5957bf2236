// The lobby's four seats, each of which a person can take from its rival.
import widgets/shortcuts { KeyCaps }
import ../keys { buzz_key, doubt_key }
import ../preferences
import ../rules/players { resident }
import ../rules/rounds { Seat, all_seats }
import ../rules/setup { default_name }
import ./answer_keys { AnswerKeys }
import ./portraits { Portrait, seat_color }

pub view Chairs() {
  <ul class="chairs" aria-label="Seats">
    for seat in all_seats { <Chair seat={seat}/> }
  </ul>
}

view Chair(seat: Seat) {
  live chair = preferences.chosen.chairs[seat]
  live rival = resident(seat)

  <li style.--seat={seat_color(seat)}>
    <Portrait player={preferences.chosen.player(seat)} seat={seat}/>
    if @chair.is_person {
      <input
        aria-label="Name for seat {seat + 1}"
        maxlength="14"
        autocomplete="off"
        placeholder={default_name(seat)}
        value={@chair.name}
        on.input={preferences.set_name(seat, value)}
      />
      <p>
        "Buzz with "
        <KeyCaps keys={buzz_key(seat)}/>
        if preferences.chosen.allows_doubts { " or doubt with " <KeyCaps keys={doubt_key(seat)}/> }
        ", and answer with "
        <AnswerKeys players={preferences.chosen.players()} seat={seat}/>
        ". Or just tap."
      </p>
    } else {
      <h3>{@rival.title} <small>" the {@rival.temper}"</small></h3>
      <p>
        "A rival who counts the cards, and buzzes above " <b>"{@rival.nerve}%"</b> "."
        if preferences.chosen.allows_doubts {
          " Doubts an answer that's over " <b>"{@rival.doubt_limit}%"</b> " likely to be wrong."
        }
      </p>
    }
    <button on.click={preferences.set_person(seat, not @chair.is_person)}>
      if @chair.is_person { "Let {@rival.title} play" } else { "Take {@rival.title}'s seat" }
    </button>
  </li>
}
