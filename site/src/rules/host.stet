// The host chooses each question, and looks after the deck.
import random { Rng }
import ./cards { Card, Deck, all_cards, hand_size }
import ./deals { Deal, Skip, suits_deck, suits_fresh_deck }
import ./questions { Question, all_questions }
import ./recent { Recent }

// Used cards stay out, so the odds drift from one question to the next. A deck lasts for four
// hands, since a fifth would leave only two cards unaccounted for.
const smallest_deck = 2 * hand_size

// The host can always shuffle, so it's sure of being able to ask this many questions.
pub const longest_game = count_sure(all_questions)

// A proof knows that constant's value, but not how the build came by it. So a claim that needs to
// know has this as its condition, which the claim on count_sure makes true.
pub spec fn is_longest_game_counted() -> Bool { longest_game == sure_count(all_questions) }

fn count_sure(questions: [Question]) -> Int {
  claim result == sure_count(questions)

  var count = 0
  for question in questions {
    if suits_fresh_deck(question) { count += 1 }
  }

  count
}

// How many of these questions suit a fresh deck.
pub spec fn sure_count(questions: [Question]) -> Int {
  questions.count(question => suits_deck(question, all_cards))
}

// More questions suit a fresh deck than can be held back.
pub proof fn a_question_is_left(held_back: Recent) {
  require is_longest_game_counted()
  claim any question in all_questions {
    suits_deck(question, all_cards) and not held_back.has(question)
  }

  sure = all_questions.filter(question => suits_deck(question, all_cards))
  if every question in sure { held_back.has(question) } {
    pigeonhole(sure, question => question.text, held_back.texts)
  }
}

pub type Host {
  rng: Rng,
  pub readonly deck: Deck,
  pub readonly waiting: List<Question>,
  // These wait too, but they're tried after all of the others.
  pub readonly held_back: Recent,
}
  claim @waiting.all_distinct(question => question.text)
  claim every question in @waiting { all_questions.has(question) }

// `skips` has the questions that the host passed over to reach this one.
pub data Pick { deal: Deal, skips: List<Skip> }

// Any `stacked` cards are the first to be dealt.
pub fn Host.new(seed: Int, stacked: [Card] = [], held_back: Recent = Recent()) -> Host {
  claim is_permutation(result.waiting, all_questions)
  claim is_permutation(result.deck.cards, all_cards)
  claim result.held_back == held_back

  var rng = random.new(seed), waiting = copy all_questions
  rng.shuffle(edit waiting)
  proof permutation_distinct(waiting, all_questions, question => question.text)
  var deck = Deck.shuffled(edit rng)
  deck.stack(stacked)
  Host { deck, rng, waiting, held_back }
}

pub fn Host.pick(edit self) -> Pick {
  claim if sure_count(old @waiting) > 0 { run_out_of_questions never called }
  claim sure_count(@waiting) >= sure_count(old @waiting) - 1

  // The question that's asked leaves the queue, and no other does.
  claim is_permutation(@waiting + [result.deal.question], old @waiting)
  claim (old @waiting).has(result.deal.question)
  claim every question in @waiting {
    (old @waiting).has(question) and question.text != result.deal.question.text
  }

  // The hand comes off the same deck or a whole new one, and stays out.
  claim result.deal.cards == old @deck.cards or is_permutation(result.deal.cards, all_cards)
  claim @deck.cards == result.deal.cards[hand_size..]

  // A deck lasts for four hands, unless none of the waiting questions suits it.
  claim result.deal.cards.size >= 20
  claim if old @deck.cards.size >= 20
      and any question in old @waiting { suits_deck(question, old @deck.cards) } {
    result.deal.cards == old @deck.cards
  }

  // A question that's held back is asked only if no other suits the cards.
  claim @held_back == old @held_back
  claim if @held_back.has(result.deal.question) {
    every question in old @waiting {
      @held_back.has(question) or not suits_deck(question, result.deal.cards)
    }
  }

  // This is done for each pick, since a skip puts a question behind those that are held back.
  @waiting.sort_by(question => @held_back.has(question))
  proof permutation_distinct(@waiting, old @waiting, question => question.text)

  if @deck.cards.size >= smallest_deck and @pick_for_deck() is some(pick) { return pick }
  @deck = Deck.shuffled(edit @rng)
  prove every question in @waiting {
    suits_deck(question, @deck.cards) == suits_deck(question, all_cards)
  } by {
    deals.shuffling_is_ignored(question, @deck.cards, all_cards)
  }

  @pick_for_deck() else run_out_of_questions()
}

fn run_out_of_questions() -> never {
  panic("a game is longer than the list of questions that suit a fresh deck")
}

// Skipped questions go to the back of the queue, since they may suit a later deck.
fn Host.pick_for_deck(edit self) -> Pick? {
  require @deck.cards.size >= hand_size
  claim match result {
    some(pick) => is_permutation(@waiting + [pick.deal.question], old @waiting)
      and pick.deal.cards == old @deck.cards
      and @deck.cards == pick.deal.cards[hand_size..]
      and (old @waiting).get(pick.skips.size) == pick.deal.question
      and every question in (old @waiting)[..pick.skips.size] {
        not suits_deck(question, old @deck.cards)
      }
    none => @waiting == old @waiting
      and every question in @waiting { not suits_deck(question, old @deck.cards) }
  }

  var skips = List<Skip>()
  for tried in 0..@waiting.size {
    invariant @waiting == (old @waiting)[tried..] + (old @waiting)[..tried]
    invariant skips.size == tried
    invariant every question in (old @waiting)[..tried] { not suits_deck(question, @deck.cards) }

    question = @waiting.remove(0)
    deal = Deal(question, @deck) catch skip {
      skips.push(skip)
      @waiting.push(question)
      continue
    }

    @deck.discard_hand()
    return Pick { deal, skips }
  }

  none
}
