// A question as it's being played.
import ../rules/games { Game }
import ../rules/rounds { prize }
import ../session
import ./answers { Answers }
import ./hand { Hand }
import ./portraits { seat_color }
import ./unseen { Unseen }
import ./words { host_note, progress, prompt }

pub view Stage(game: Game) {
  live round = game.play.round

  // On a small screen, the lobby or a replay may have been scrolled past where the question goes.
  task scroll_to_question { Window.scroll_to("top") }

  <section class="stage" class.covered={session.is_covered}>
    <header>
      <div>
        <p class="host">{host_note(game)}</p>
        <h2>{@round.deal.question.text}</h2>
        if progress(@round) is some(count) { <p class="so-far">{count}</p> }
      </div>
      <p class="prize">
        <span>"Win or lose"</span> <b key={@round.turned}>{prize(@round.turned)}</b>
      </p>
    </header>
    <Hand play={game.play}/>
    <Prompt game={game}/>
    <Answers game={game}/>
    <Unseen question={@round.deal.question} cards={@round.unseen()}/>
  </section>
}

// When someone buzzes, this takes their color and shows the time that they have left.
view Prompt(game: Game) {
  live answering = game.play.round.turn?.seat

  <div
    class="prompt"
    class.buzzed={@answering is not none}
    style.--seat={@answering.map(seat => seat_color(seat))}
  >
    <p role="status">{prompt(game)}</p>
    if @answering is some(seat) and game.play.is_person(seat) {
      <b role="timer">{game.play.choice_timer.seconds_left()}</b>
    }
  </div>
}
