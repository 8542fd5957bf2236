// A question as it's being played.
import ../rules/games { Game }
import ../rules/rounds { prize }
import ./hand { Hand }

pub view Stage(game: Game) {
  live round = game.play.round

  <section class="stage">
    <header>
      <h2>{@round.deal.question.text}</h2>
      <p class="prize">
        <span>"Win or lose"</span> <b key={@round.turned}>{prize(@round.turned)}</b>
      </p>
    </header>
    <Hand play={game.play}/>
  </section>
}
