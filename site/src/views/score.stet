// A score, which shrinks if it must, since one that lost a digit would read as another.
import ./words { score_text }

pub view Score(points: Int, ...b) {
  live text = score_text(points)

  <b ...><span style.--length={@text.char_count()}>{@text}</span></b>
}
