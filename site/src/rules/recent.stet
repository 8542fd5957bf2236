// The questions that were asked lately, which the host holds back.
import json { Json }
import ./questions { Question }

const recent_limit = 8

// The oldest comes first. A question goes by its words, so that adding another to the list of
// questions doesn't change which ones these are.
pub type Recent { pub readonly texts: List<Text> }
  // These are tested as a saved list is read, which can't be done with all_distinct.
  claim @texts.size <= 8
  // allow(slow-guard): there are at most eight.
  claim every at, text in @texts { not @texts[..at].has(text) }

pub Recent is Json

pub fn Recent.new() -> Recent { Recent { texts: [] } }

pub fn Recent.has(self, question: Question) -> Bool { @texts.has(question.text) }

pub fn Recent.add(edit self, question: Question) {
  // It becomes the newest, after the last seven of the others.
  spec others = (old @texts).filter(text => text != question.text)
  claim @texts == others[max(others.size - 7, 0)..] + [question.text]

  @texts.retain(text => text != question.text)
  if @texts.size == recent_limit { @texts.remove(0) }
  @texts.push(question.text)
}
