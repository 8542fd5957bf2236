import ./helpers { eight_recent, question_about, recent_of }
import ./questions { all_questions }

test "a ninth question pushes out the oldest, and one that's asked again pushes out none" {
  var recent = recent_of(eight_recent)
  recent.add(question_about("aces"))
  expect recent.texts == eight_recent[..4] + eight_recent[5..] + [eight_recent[4]]
  recent.add(question_about("odd or even"))
  expect recent.texts
    == eight_recent[1..4]
      + eight_recent[5..]
      + [eight_recent[4], "From ace to 10, will more be odd or even?"]
}

// With ten questions to draw from, some come again and some are forgotten.
test "the recent questions are the last eight different ones in the whole history" (
  draws: [u8; 30],
) {
  var recent = Recent(), history = List<Text>()
  for draw in draws {
    question = all_questions[draw % 10]
    recent.add(question)
    history.push(question.text)

    var newest_first = List<Text>()
    for text in reverse history {
      if newest_first.size < 8 and not newest_first.has(text) { newest_first.push(text) }
    }

    expect recent.texts == newest_first.reversed()
  }
}
