// The questions that the host skips in a game, and which of them it names.
import ./deals { Skip }

pub type Skips {
  // The questions that the host skipped just before this one.
  pub readonly latest: List<Skip>,
  // The one of those that it names, unless it has named them all before.
  pub readonly named: Skip?,
  // The words of the skipped questions that it named earlier in the game.
  pub readonly named_earlier: List<Text>,
}
  // The host names no skipped question twice. It names the first that it hasn't, if there is one.
  claim @named_earlier.all_distinct(text => text)
  claim @named == @latest.first_where(skip => not @named_earlier.has(skip.question.text))

// Before a game's first question, nothing has been skipped.
pub fn Skips.new() -> Skips { Skips { latest: [], named: none, named_earlier: [] } }

// The skips as they stand at the next question, which the host reached by passing over `latest`.
pub fn Skips.followed_by(self, take latest: List<Skip>) -> Skips {
  var named_earlier = copy @named_earlier
  if @named is some(skip) { named_earlier.push(skip.question.text) }
  Skips {
    named: latest.first_where(skip => not named_earlier.has(skip.question.text)),
    latest,
    named_earlier,
  }
}
