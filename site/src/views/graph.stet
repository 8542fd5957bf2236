// A graph of each answer's true chance at every card. The lines are SVG that stretches to fit, and
// the labels over them are HTML, which keeps its shape.
import ../rules/cards { hand_size }
import ../rules/deals { Deal, Turned }
import ../rules/players { Players }
import ../rules/questions { Question }
import ../rules/rounds { Round, Seat, all_seats, seat_count }
import ./answers { answer_color }
import ./card_art { CardFace }
import ./portraits { Portrait }

// There's a column for the start, and one for each card.
const columns = F64(hand_size + 1)

// The percentage of the graph's height that a mark and its gap may take, so that every seat's fits
// in one pile. graph.css is given this, and sizes the marks by it.
const mark_room = 100.0 / F64(seat_count)

// These are percentages of the graph's width and height.
fn x_at(turned: Int) -> F64 { (F64(turned) + 0.5) * 100.0 / columns }

fn y_at(deal: Deal, turned: Int, answer: Int) -> F64 {
  100.0 - 100.0 * deal.odds[turned].chance(answer).fraction()
}

fn line_points(deal: Deal, answer: Int) -> Text {
  List
    .filled_by(
      hand_size + 1,
      turned => "{x_at(turned).to_fixed(1)},{y_at(deal, turned, answer).to_fixed(1)}",
    )
    .join(" ")
}

// Answers often have equal chances, so the thin lines are drawn a hair apart to keep each in sight.
fn line_offset(deal: Deal, answer: Int) -> F64 {
  wrong = deal.answers().filter(other => other != deal.right_answer())
  place = wrong.find(answer) else return 0.0
  0.3 * F64(2 * place + 1 - wrong.size)
}

fn column_under(pointer: PointerEvent) -> Turned {
  (pointer.x / pointer.width * columns).floor().to_int_clamped(0, hand_size)
}

pub view Graph(round: Round, players: Players, edit moment: Turned) {
  <figure>
    <div
      class="plot"
      on.pointermove={@moment = column_under(event)}
      on.pointerdown={@moment = column_under(event)}
    >
      <div class="worthwhile">"Worth a buzz"</div>
      for percent in 0..=100 by 25 {
        <div class="level" style.bottom="{percent}%"><span>"{percent}%"</span></div>
      }
      <div class="cursor" style.left="{x_at(@moment)}%"></div>
      <div class="drawn">
        <Lines deal={round.deal}/>
        <Dots deal={round.deal} moment={@moment}/>
        <BuzzMarks round={round} players={players}/>
      </div>
    </div>
    <CardAxis deal={round.deal} moment={edit @moment}/>
  </figure>
}

view Lines(deal: Deal) {
  live right = deal.right_answer()

  <svg
    viewBox="0 0 100 100"
    preserveAspectRatio="none"
    role="img"
    aria-label="Each answer's chance at every card"
  >
    <polygon
      points="{x_at(0)},100 {line_points(deal, @right)} {x_at(hand_size)},100"
      fill={answer_color(deal.question, @right)}
    />
    // The right answer's line is the widest, so it goes underneath.
    for answer in deal.answers().sorted_by(other => other != @right) {
      <polyline
        class.right={answer == @right}
        data-answer={deal.question.label(answer)}
        points={line_points(deal, answer)}
        transform="translate(0 {line_offset(deal, answer)})"
        stroke={answer_color(deal.question, answer)}
        style.--tone={answer_color(deal.question, answer)}
        style.--dashes={dashes(answer)}
      />
    }
  </svg>
}

// High-contrast colors take an answer's own color from its name. So each line then has its own
// dashes, and its name has a sample of it.
table dashes(answer: Int) -> Literal {
  0    => "none"
  1    => "7 4"
  2    => "3 3"
  3    => "12 3 3 3"
  else => "3 3 3 9"
}

pub view LineSample(deal: Deal, answer: Int) {
  <svg class="sample" aria-hidden="true">
    <line
      class.right={answer == deal.right_answer()}
      x2="33"
      y1="4"
      y2="4"
      style.--tone={answer_color(deal.question, answer)}
      style.--dashes={dashes(answer)}
    />
  </svg>
}

view Dots(deal: Deal, moment: Turned) {
  for answer in deal.answers() {
    <div
      class="dot"
      style.left="{x_at(moment)}%"
      style.top="{y_at(deal, moment, answer)}%"
      style.--tone={answer_color(deal.question, answer)}
    ></div>
  }
}

view BuzzMarks(round: Round, players: Players) {
  for turned in 0..hand_size {
    marks = marks_at(round, turned)
    if marks.is_empty() { continue }
    <div
      class="pile"
      class.crowded={is_crowded(marks)}
      style.left="{x_at(turned)}%"
      style.--room={mark_room}
    >
      <Pile marks={marks} question={round.deal.question} players={players}/>
    </div>
  }
}

// Only the style sheet knows how large a mark is, so it's the one to keep them apart. The lower
// marks are nested, so that each can inherit where the one above it ended up.
view Pile(marks: [Mark], question: Question, players: Players) {
  mark = marks.first() else return

  <div
    class="spot"
    style.--point="{mark.y}%"
    style.--marks-below={marks.size - 1}
    style.--tone={answer_color(question, mark.answer)}
  >
    <div class="join"></div>
    <div class={if mark.is_doubt { "doubt-mark" } else { "buzz-mark" }}>
      <Portrait player={players[mark.seat]} seat={mark.seat}/>
      if mark.is_doubt { <b aria-hidden="true">"?"</b> }
    </div>
    <div class="below"><Pile marks={marks[1..]} question={question} players={players}/></div>
  </div>
}

data Mark { seat: Seat, answer: Int, is_doubt: Bool, y: F64 }

// The marks of the buzzes at one card, from the top down.
fn marks_at(round: Round, turned: Turned) -> List<Mark> {
  var marks = List<Mark>()
  for seat in all_seats {
    buzz = round.buzzes[seat] else continue
    answer = buzz.answer else continue
    if buzz.turned != turned { continue }
    marks.push(Mark { seat, answer, is_doubt: buzz.is_doubt, y: y_at(round.deal, turned, answer) })
  }

  marks.sorted_by(mark => (mark.y, mark.answer, mark.is_doubt))
}

// Whether two of these marks might meet.
fn is_crowded(marks: [Mark]) -> Bool {
  for at in 1..marks.size {
    if marks[at].y - marks[at - 1].y < mark_room { return true }
  }

  false
}

view CardAxis(deal: Deal, edit moment: Turned) {
  <ol class="axis">
    for turned in 0..=hand_size {
      <li
        class.later={turned > @moment}
        on.pointermove={@moment = turned}
        on.pointerup={@moment = turned}
      >
        if turned == 0 {
          <span class="start">"Start"</span>
        } else {
          <CardFace card={deal.hand()[turned - 1]}/>
        }
      </li>
    }
  </ol>
  <input type="range" aria-label="Cards turned" min="0" max={hand_size} value={edit @moment}/>
}
