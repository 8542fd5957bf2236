// The first screen, which explains the game and sets one up.
import ../preferences
import ../rules/cards { Card }
import ../rules/rounds { prize }
import ../rules/setup { Length, Pace }
import ../session
import ./card_art { CardBack, CardFace }
import ./chairs { Chairs }

const fanned_cards = [
  Card { rank: 12, suit: :hearts },
  Card { rank: 1, suit: :spades },
  Card { rank: 7, suit: :hearts },
]

pub view Lobby() {
  <div class="lobby">
    <header>
      <div>
        <h1><em>"Buzz"</em> " Before You Know"</h1>
        <p>"A card quiz for one to four people at one keyboard."</p>
      </div>
      <Fan/>
    </header>
    <HowToPlay/>
    <Chairs/>
    <footer>
      <Options/>
      <button class="primary big" on.click={session.start()}>"Deal the cards"</button>
    </footer>
  </div>
}

view Fan() {
  <div class="fan" aria-hidden="true">
    for place in 0..6 {
      <div style.--place={place}>
        if fanned_cards.get(place) is some(card) {
          <CardFace card={card}/>
        } else {
          <CardBack prize={prize(place)}/>
        }
      </div>
    }
  </div>
}

view HowToPlay() {
  <ol class="how" aria-label="How to play">
    <li>
      <h2>"The prize falls"</h2>
      "Which suit will be most common? Each card that turns makes it clearer, and takes 10 off a prize of 100."
    </li>
    <li>
      <h2>"You get one buzz"</h2>
      "Buzz, and pick an answer. If it's right you win the prize that was showing. If it's wrong you lose as much."
    </li>
    <li>
      <h2>"First come, first served"</h2>
      "Only one player can have each answer. Wait until you know, and someone else will have taken it."
    </li>
    if preferences.chosen.allows_doubts {
      <li>
        <h2>"Or doubt it"</h2>
        "Use your buzz to doubt a taken answer. Win half the prize if it's wrong, or lose as much if it's right."
      </li>
    }
  </ol>
}

view Options() {
  <div class="option">
    "Pace"
    <div class="segmented" role="group" aria-label="Pace">
      for pace in Pace.all {
        <button
          aria-pressed={preferences.chosen.pace == pace}
          on.click={preferences.set_pace(pace)}
        >
          {pace.label}
        </button>
      }
    </div>
  </div>
  <div class="option">
    "Questions"
    <div class="segmented" role="group" aria-label="Questions">
      for length in Length.all {
        <button
          aria-pressed={preferences.chosen.length == length}
          on.click={preferences.set_length(length)}
        >
          {length.questions}
        </button>
      }
    </div>
  </div>
  <label>
    <input
      type="checkbox"
      role="switch"
      checked={preferences.chosen.shows_chances}
      on.change={preferences.set_shows_chances(checked)}
    />
    "Show the chances as we play"
  </label>
  <label>
    <input
      type="checkbox"
      role="switch"
      checked={preferences.chosen.allows_doubts}
      on.change={preferences.set_allows_doubts(checked)}
    />
    "Allow doubts"
  </label>
}
