// The keys that play the game.
import widgets/shortcuts { Command, Keys }
import ./rules/games { Game }
import ./rules/players { Players }
import ./rules/rounds { Seat, all_seats }

pub type Move = buzz(Seat) | doubt(Seat) | choose(answer: Int) | pause

// These are the corners of the letter keys, which leaves room for four hands.
pub table buzz_key(seat: Seat) -> Keys {
  0    => "q"
  1    => "z"
  2    => "m"
  else => "p"
}

pub table doubt_key(seat: Seat) -> Keys {
  0    => "w"
  1    => "d"
  2    => "u"
  else => "o"
}

table answer_row(seat: Seat) -> List<Keys> {
  0    => ["1", "2", "3", "4", "5"]
  1    => ["x", "c", "v", "b", "n"]
  2    => ["g", "h", "j", "k", "l"]
  else => ["6", "7", "8", "9", "0"]
}

// A person's keys for the first answer to the fifth. Alone, they have 1 to 5 from any seat.
pub fn answer_keys(players: Players, seat: Seat) -> List<Keys> {
  is_alone = players.count(player => player is :person(_)) == 1
  answer_row(if is_alone { 0 } else { seat })
}

spec fn do_several_play(game: Game) -> Bool {
  game.players.count(player => player is :person(_)) > 1
}

// The key that picks this answer now. When several people play, there's none until one has buzzed.
// In a person's turn to doubt, only a taken answer has one.
pub fn answer_key(game: Game, answer: Int) -> Keys? {
  require 0 <= answer < 5
  claim if game.persons_turn() is some(turn) {
    if turn.is_doubt and not game.play.round.is_taken(answer) {
      result is none
    } else {
      result == answer_row(if do_several_play(game) { turn.seat } else { 0 })[answer]
    }
  }

  turn = game.persons_turn()
  if turn?.is_doubt == true and not game.play.round.is_taken(answer) { return none }
  seat = game.only_person() else (try turn).seat
  answer_keys(game.players, seat)[answer]
}

spec fn is_key_of(seat: Seat, key: Keys) -> Bool {
  key == buzz_key(seat) or key == doubt_key(seat) or answer_row(seat).has(key)
}

pub fn commands(game: Game) -> List<Command<Move>> {
  // When several people play, no seat's key ever picks an answer for another seat.
  claim every command in result {
    every seat: Seat {
      if do_several_play(game) and command.id is :choose(_) and is_key_of(seat, command.keys) {
        game.play.round.turn?.seat == seat
      }
    }
  }

  deal = game.play.round.deal
  people = all_seats.filter(seat => game.play.is_person(seat))
  buzzers = people.map(seat => Command {
    id: Move.buzz(seat),
    label: "Buzz for {game.players[seat].title()}",
    keys: buzz_key(seat),
  })

  doubts = people.filter(_ => game.allows_doubts).map(seat => Command {
    id: Move.doubt(seat),
    label: "Doubt for {game.players[seat].title()}",
    keys: doubt_key(seat),
  })

  choices = deal.answers().filter_map(answer => Command {
    id: Move.choose(answer),
    label: deal.question.label(answer),
    keys: try answer_key(game, answer),
  })

  buzzers
    + doubts
    + choices
    + [Command { id: Move.pause, label: "Pause or resume", keys: "escape" }]
}

// Neither a hand that leans on Shift nor another language's layout should silence a key. So one
// that types no Latin letter or digit, such as "!" or "я", goes by its place on the keyboard.
pub fn as_meant(press: KeyEvent) -> KeyEvent {
  is_plain = press.key.size == 1 and press.key[0] is 'a'..='z' | 'A'..='Z' | '0'..='9'
  by_place = press.code.strip_prefix("Key") else press.code.strip_prefix("Digit") else press.key
  KeyEvent { ..press, key: if is_plain { press.key } else { by_place }, shift: false }
}
