// The choices and the questions that the browser remembers for next time.
import storage
import ./rules/questions { Question }
import ./rules/recent { Recent }
import ./rules/rounds { Seat }
import ./rules/setup { Length, Pace, Setup }

live saved = storage.slot("setup", Setup {})
pub live chosen = @saved.value

live muting = storage.slot("muted", false)
pub live is_muted = @muting.value

// A failed save costs only some repeats, which isn't worth a notice over a question.
live asked = storage.slot("recent", Recent(), shows_notice: false)
pub live recent = @asked.value

pub fn remember(question: Question) { @asked.change(it => it.add(question)) }

pub fn set_person(seat: Seat, is_person: Bool) {
  @saved.change(it => it.chairs[seat].is_person = is_person)
}

pub fn set_name(seat: Seat, name: Str) { @saved.change(it => it.chairs[seat].name = name) }
pub fn set_pace(pace: Pace) { @saved.change(it => it.pace = pace) }
pub fn set_length(length: Length) { @saved.change(it => it.length = length) }
pub fn set_shows_chances(shows: Bool) { @saved.change(it => it.shows_chances = shows) }
pub fn set_allows_doubts(allows: Bool) { @saved.change(it => it.allows_doubts = allows) }
pub fn set_muted(is_off: Bool) { @muting.set(is_off) }
