// The end of a game: who won, how much of it was luck, and every replay again.
import extra/data_table
import widgets/tabs
import ../rules/games { Game }
import ../rules/players { Players }
import ../rules/standings { Standing, standings }
import ../session
import ./portraits { Portrait, seat_color }
import ./replay { Replay }
import ./score { Score }
import ./words { change_text }

const columns: List<data_table.Column> = [
  data_table.column("name", "Player"),
  data_table.column("wins", "Right", numeric: true),
  data_table.column("judgment", "Judgment", numeric: true),
  data_table.column("luck", "Luck", numeric: true),
]

fn headline(rows: [Standing]) -> Text {
  match rows.filter(row => row.place == 1).map(row => row.name) {
    [name] => "{name} wins!"
    [first, second] => "{first} and {second} share the win!"
    [first, second, third] => "{first}, {second} and {third} share the win!"
    else => "It's a four-way tie!"
  }
}

pub view Results(game: Game) {
  live rows = standings(game)

  <section class="results">
    <Podium rows={@rows} players={game.players}/>
    <div class="summary">
      // The focus goes here, so that one press of Enter too many doesn't throw the results away.
      <h2 tabindex="-1" autofocus>{headline(@rows)}</h2>
      <Breakdown rows={@rows}/>
      <p>
        "Judgment is what a player's buzzes were worth at their true chances. Luck is the rest of the score."
      </p>
      <div class="row">
        <button class="primary big" on.click={session.start()}>"Play again"</button>
        <button class="big" on.click={session.leave()}>"Change seats"</button>
      </div>
    </div>
  </section>
  <Replays game={game}/>
}

view Podium(rows: List<Standing>, players: Players) {
  <ol class="podium" aria-label="Final scores">
    for row in rows key row.seat {
      <li
        class.winner={row.place == 1}
        style.--seat={seat_color(row.seat)}
        style.--place={row.place}
      >
        <Portrait player={players[row.seat]} seat={row.seat}/>
        <span class="name">{row.name}</span>
        <Score class="score" points={row.score}/>
      </li>
    }
  </ol>
}

view Breakdown(rows: List<Standing>) {
  live table = data_table.table(rows, row => "{row.seat}", columns)

  <data_table.Table table={@table} label="Judgment and luck" cards={false}>
    view cell(row, field) {
      match field {
        "wins" => "{row.wins} of {row.buzzes}"
        "judgment" => "{change_text(row.judgment)}"
        "luck" => "{change_text(row.luck)}"
        else => <b style.color={seat_color(row.seat)}>{row.name}</b>
      }
    }
  </data_table.Table>
}

view Replays(game: Game) {
  var selected = 0
  live rounds = game.rounds()

  <div class="replays">
    <div class="picker">
      "Replay"
      <tabs.Tabs
        id="replays"
        aria-label="Replay"
        items={List.filled_by(@rounds.size, at => Int(at))}
        selected={@selected}
        on.select={@selected = value}
      >
        view label(at) { "Question {at + 1}" }
      </tabs.Tabs>
    </div>
    <tabs.Panel id="replays" class="panel">
      if @rounds.get(@selected) is some(round) {
        <Replay key={@selected} round={round} players={game.players}/>
      }
    </tabs.Panel>
  </div>
}
