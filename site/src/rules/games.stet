// A whole game: a series of questions, and the scores.
import ./cards { Card, all_cards, hand_size }
import ./deals { suits_deck }
import ./host { Host, Pick, a_question_is_left, is_longest_game_counted, longest_game, sure_count }
import ./play { Play }
import ./players { Players }
import ./questions { Question, all_questions }
import ./recent { Recent }
import ./rounds { Buzz, Round, Seat, Turn, all_seats }
import ./skips { Skips }

const time_to_read_question = 2500ms
const time_to_read_named_skip = 2500ms

// No game is longer than the host is sure to have questions for.
pub type QuestionCount = Int where 1 <= it <= longest_game

pub type Game {
  pub readonly players: Players,
  pub readonly question_count: QuestionCount,
  pub readonly allows_doubts: Bool,
  pub readonly play: Play,
  pub readonly skips: Skips,
  // Whether the players have gone on from the last question.
  pub readonly is_over: Bool = false,
  earlier: List<Round> = [],
  host: Host,
  card_time: Duration,
}
  // Every question has the players and the pace that the game began with, and its length is fixed.
  claim @play.players == @players and @play.card_time == @card_time
  claim every pub method {
    (@players, @question_count, @card_time) == old (@players, @question_count, @card_time)
  }
  // Doubts are allowed in every question, or in none.
  claim @play.round.allows_doubts == @allows_doubts
  claim every pub method { @allows_doubts == old @allows_doubts }
  // Each question is from the list, and none is asked twice.
  claim every round in @earlier + [@play.round] { all_questions.has(round.deal.question) }
  claim (@earlier + [@play.round]).all_distinct(round => round.deal.question.text)
  claim every round in @earlier + [@play.round] {
    every question in @host.waiting { question.text != round.deal.question.text }
  }
  // The same questions are held back to the end, and one is asked only if no other could have been.
  claim every pub method { @host.held_back == old @host.held_back }
  claim every question in all_questions {
    @host.waiting.has(question) or was_asked(question, @earlier + [@play.round])
  }
  claim are_held_back(@host.held_back, @earlier + [@play.round])
  // The host remembers each skip that it has named, and no other, until the game ends.
  claim every pub method {
    if @earlier.size == (old @earlier).size {
      @skips == old @skips
    } else if old @skips.named is some(skip) {
      @skips.named_earlier == old @skips.named_earlier + [skip.question.text]
    } else {
      @skips.named_earlier == old @skips.named_earlier
    }
  }
  // Each hand comes from a whole deck, or from just the cards that the hand before it left.
  claim are_dealt_in_turn(@earlier + [@play.round])
  claim @host.deck.cards == @play.round.deal.cards[hand_size..]
  // The host never runs out of questions, since each one uses up at most one that it was sure of.
  claim every pub method {
    if is_longest_game_counted() { host.run_out_of_questions never called }
  }
  claim sure_count(@host.waiting) + @earlier.size + 1 >= sure_count(all_questions)
  // Each question is played to its last card, and the game ends after just as many as it should.
  claim every round in @earlier { round.is_over() }
  claim @earlier.size < @question_count
  claim if @is_over {
    @earlier.size + 1 == @question_count and @play.round.is_over()
  }
  // Once a question is over, nothing changes it or takes it off the record.
  claim every pub method {
    every at, round in old @earlier + [old @play.round] {
      if round.is_over() { (@earlier + [@play.round]).get(at) == round }
    }
  }

spec fn is_untouched(round: Round) -> Bool {
  round.turned == 0 and round.turn is none and every buzz in round.buzzes { buzz is none }
}

spec fn was_asked(question: Question, rounds: [Round]) -> Bool {
  any round in rounds { round.deal.question == question }
}

// The first card waits for the question to be read, and as long again only if a skip is named.
spec fn has_time_to_read(game: Game) -> Bool {
  game.play.card_timer.length
    == game.card_time + (if game.skips.named is none { 2500ms } else { 5s })
}

spec fn are_held_back(held_back: Recent, rounds: [Round]) -> Bool {
  every at, round in rounds {
    if held_back.has(round.deal.question) {
      every other in all_questions {
        held_back.has(other)
          or was_asked(other, rounds[..at])
          or not suits_deck(other, round.deal.cards)
      }
    }
  }
}

spec fn follows_shuffle(round: Round) -> Bool { is_permutation(round.deal.cards, all_cards) }

spec fn are_dealt_in_turn(rounds: [Round]) -> Bool {
  every at, round in rounds {
    follows_shuffle(round)
      or (at > 0 and round.deal.cards == rounds[at - 1].deal.cards[hand_size..])
  }
}

// Until the next shuffle, a card that has been dealt isn't dealt again, or counted as unseen.
pub proof fn no_card_comes_back(game: Game, first: Int, later: Int, card: Card) {
  spec rounds = game.earlier + [game.play.round]

  require 0 <= first < later < rounds.size, rounds[first].deal.hand().has(card)
  require every at in first + 1..=later { not follows_shuffle(rounds[at]) }
  decreases later

  claim not rounds[later].deal.cards.has(card)

  if later > first + 1 { no_card_comes_back(game, first, later - 1, card) }
}

pub fn Game.new(
  players: Players,
  question_count: QuestionCount,
  card_time: Duration,
  seed: Int,
  stacked: [Card] = [],
  allows_doubts: Bool = false,
  held_back: Recent = Recent(),
) -> Game {
  claim if is_longest_game_counted() { host.run_out_of_questions never called }
  claim (result.players, result.question_count, result.card_time)
    == (players, question_count, card_time)
  claim result.allows_doubts == allows_doubts
  claim result.host.held_back == held_back
  claim result.earlier.is_empty() and is_untouched(result.play.round)
  claim result.skips.named_earlier.is_empty() and has_time_to_read(result)

  // Whatever was asked lately, no game opens with it.
  claim if is_longest_game_counted() { not held_back.has(result.play.round.deal.question) }

  var host = Host(seed, stacked: stacked, held_back: held_back)
  pick = host.pick()
  proof if is_longest_game_counted() { a_question_is_left(held_back) }
  prove every question in all_questions {
    suits_deck(question, pick.deal.cards) == suits_deck(question, all_cards)
  } by {
    deals.shuffling_is_ignored(question, pick.deal.cards, all_cards)
  }

  (play, skips) = start_question(pick, Skips(), players, card_time, allows_doubts)
  Game { players, question_count, allows_doubts, play, skips, host, card_time }
}

// Every question starts here, the first one too. `before` has the skips of the question before it.
fn start_question(
  take pick: Pick,
  before: Skips,
  players: Players,
  card_time: Duration,
  allows_doubts: Bool,
) -> (Play, Skips) {
  skips = before.followed_by(pick.skips)
  extra_time = if skips.named is none { 0s } else { time_to_read_named_skip }
  round = Round(pick.deal, allows_doubts: allows_doubts)
  (Play(round, players, card_time, time_to_read_question + extra_time), skips)
}

pub fn Game.question_number(self) -> Int { @earlier.size + 1 }
pub fn Game.is_last_question(self) -> Bool { @question_number() >= @question_count }

pub fn Game.rounds(self) -> List<Round> {
  // These are the questions that the results replay, and each score is the sum of them.
  claim every seat: Seat { result.sum(round => round.points(seat)) == @score(seat) }

  @earlier + [@play.round]
}

pub fn Game.advance(edit self, time: Duration) { @play.advance(time) }

pub fn Game.buzz(edit self, seat: Seat) {
  claim if @players[seat] is :person(_) and old @play.round.can_buzz(seat) {
    @play.round.turn == Turn { seat }
  } else {
    identical(self, old self)
  }

  @play.buzz(seat)
}

pub fn Game.doubt(edit self, seat: Seat) {
  claim if @players[seat] is :person(_) and old @play.round.can_doubt(seat) {
    @play.round.turn == Turn { seat, is_doubt: true }
  } else {
    identical(self, old self)
  }

  @play.doubt(seat)
}

// Someone who plays alone needn't buzz for a free answer, since it's plain whose choice it is.
pub fn Game.choose(edit self, answer: Int) {
  spec is_doubt = old @play.round.turn?.is_doubt == true

  // An answer that's on offer goes to the person who may choose, and nobody else's buzz is touched.
  claim every seat: Seat {
    @play.round.buzzes[seat]
      == if (old self).may_choose(seat) and old @play.round.is_offered(answer) {
        some(Buzz { turned: old @play.round.turned, answer, is_doubt })
      } else {
        (old @play.round.buzzes)[seat]
      }
  }

  if @only_person() is some(seat) and @play.round.is_open(answer) { @play.buzz(seat) }
  @play.choose(answer)
}

spec fn Game.may_choose(self, seat: Seat) -> Bool {
  is_alone = every other: Seat { other == seat or @players[other] is :rival(_) }
  @players[seat] is :person(_)
    and (@play.round.turn?.seat == seat or (is_alone and @play.round.can_buzz(seat)))
}

// The turn of the person who would get an answer that's chosen now. Someone who plays alone has one
// whenever they could buzz.
pub fn Game.persons_turn(self) -> Turn? {
  claim every seat: Seat { (result?.seat == seat) == @may_choose(seat) }
  claim if result is some(turn) { turn.is_doubt == (@play.round.turn?.is_doubt == true) }

  if @play.round.turn is some(turn) {
    return if @play.is_person(turn.seat) { turn } else { none }
  }

  seat = try @only_person()
  if @play.round.can_buzz(seat) { Turn { seat } } else { none }
}

pub fn Game.only_person(self) -> Seat? {
  [seat] = all_seats.filter(other => @play.is_person(other)) else return none
  seat
}

// Does nothing until the question has been played out.
pub fn Game.go_on(edit self) {
  spec is_finished = old @play.is_finished()
  spec is_last = (old @earlier).size + 1 == (old @question_count)
  claim if not is_finished { identical(self, old self) }
  claim if is_finished and is_last { identical(self, Game { ..old self, is_over: true }) }

  // The next question starts with nothing turned and nobody in, so no score changes.
  claim if is_finished and not is_last {
    @earlier == old @earlier + [old @play.round] and is_untouched(@play.round)
  }

  claim if is_finished and not is_last { has_time_to_read(self) }

  if not @play.is_finished() { return }
  if @is_last_question() { @is_over = true } else { @ask_next() }
}

fn Game.ask_next(edit self) {
  proved require @play.round.is_over() and not @is_last_question()

  pick = @host.pick()
  @earlier.push(@play.round)
  (@play, @skips) = start_question(pick, @skips, @players, @card_time, @allows_doubts)
}

pub fn Game.score(self, seat: Seat) -> Int {
  claim result == (@earlier + [@play.round]).sum(round => round.points(seat))

  @earlier.sum(round => round.points(seat)) + @play.round.points(seat)
}
