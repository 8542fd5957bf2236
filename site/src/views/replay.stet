// A look back at a finished question: the graph, the counts behind it and a verdict on each buzz.
import ../rules/deals { Deal, Turned }
import ../rules/players { Players }
import ../rules/rounds { Round }
import ./answers { AnswerName, answer_color }
import ./graph { Graph, LineSample }
import ./portraits { Portrait }
import ./replay_words { buzz_story, deals_summary, moment_title, verdict }
import ./words { outcome }

// The replay opens at the buzz that people care most about, which is their own.
fn first_moment(round: Round, players: Players) -> Turned {
  seats = round.buzz_order()
  seat = seats.first_where(other => players[other] is :person(_)) else seats.first() else return 0
  round.buzzes[seat]?.turned else 0
}

pub view Replay(round: Round, players: Players, children: view() = view() {}) {
  var moment = first_moment(round, players)

  <section class="replay" aria-label="Replay">
    <header>
      <div>
        <h2>{round.deal.question.text}</h2>
        <p class="outcome">{outcome(round, players)}</p>
      </div>
      children()
    </header>
    <Graph round={round} players={players} moment={edit @moment}/>
    <div class="notes">
      <Counts deal={round.deal} moment={@moment}/>
      <Verdicts round={round} players={players}/>
    </div>
  </section>
}

view Counts(deal: Deal, moment: Turned) {
  <div class="counts">
    <h3>{moment_title(deal, moment)}</h3>
    <p>{deals_summary(deal, moment)}</p>
    <ul>
      for answer in deal.answers() {
        chance = deal.odds[moment].chance(answer)
        <li>
          <LineSample deal={deal} answer={answer}/>
          <AnswerName question={deal.question} answer={answer}/>
          <small class="ways">{chance.deals.with_commas()}</small>
          <b class="chance">{chance.text()}</b>
          <div
            class="bar"
            style.width="{chance.fraction() * 100.0}%"
            style.--tone={answer_color(deal.question, answer)}
          ></div>
        </li>
      }
    </ul>
  </div>
}

view Verdicts(round: Round, players: Players) {
  <ul class="verdicts" aria-label="Buzzes">
    for seat in round.buzz_order() {
      <li>
        <Portrait player={players[seat]} seat={seat}/>
        <p><b>"{verdict(round, seat)} "</b> {buzz_story(round, players[seat].title(), seat)}</p>
      </li>
    }
    if round.buzz_order().is_empty() { <li>"Nobody dared to buzz."</li> }
  </ul>
}
