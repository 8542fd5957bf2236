// What people choose before a game.
import json { Json }
import ./host { longest_game }
import ./players { Player, Players, resident }
import ./rounds { Seat, seat_count }

pub table Pace | label: Str | card_time: Duration {
  gentle       | "Gentle"   | 5s
  steady       | "Steady"   | 3s
  brisk        | "Brisk"    | 2s
}

pub table Length | questions: Int {
  short          | 4
  medium         | 8
  long           | 12
}

// The lobby offers no game that the host might run out of questions for.
claim every length: Length { 1 <= length.questions <= longest_game }

// A name is kept while a rival has the seat, for when its owner comes back.
pub data Chair { is_person: Bool = false, name: Text = "" }

pub data Setup {
  chairs: [Chair; seat_count] = [Chair { is_person: true }, Chair {}, Chair {}, Chair {}],
  pace: Pace = :steady,
  length: Length = :medium,
  shows_chances: Bool = false,
  allows_doubts: Bool = true,
}

pub Pace is Json
pub Length is Json
pub Chair is Json
pub Setup is Json

pub fn default_name(seat: Seat) -> Text { "Player {seat + 1}" }

pub fn Setup.player(self, seat: Seat) -> Player {
  chair = @chairs[seat]
  if not chair.is_person { return :rival(resident(seat)) }
  :person(if chair.name.is_blank() { default_name(seat) } else { chair.name.trim() })
}

pub fn Setup.players(self) -> Players {
  // Rivals fill just the seats that people leave empty.
  claim every seat, player in result { (player is :rival(_)) == not @chairs[seat].is_person }

  [@player(0), @player(1), @player(2), @player(3)]
}
