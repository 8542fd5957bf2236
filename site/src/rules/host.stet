// The host chooses each question, and looks after the deck.
import random { Rng }
import ./cards { Deck, hand_size }
import ./deals { Deal, Skip }
import ./questions { Question, all_questions }

// Used cards stay out, so the odds drift from one question to the next. A deck lasts for four
// hands, since a fifth would leave only two cards unaccounted for.
const smallest_deck = 2 * hand_size

pub type Host { rng: Rng, deck: Deck, waiting: List<Question> }

// `skips` has the questions that the host passed over to reach this one.
pub data Pick { deal: Deal, skips: List<Skip> }

pub fn Host.new(seed: Int) -> Host {
  var rng = random.new(seed), waiting = copy all_questions
  rng.shuffle(edit waiting)
  Host { deck: Deck.shuffled(edit rng), rng, waiting }
}

// No question is asked twice by one host.
pub fn Host.pick(edit self) -> Pick {
  if @deck.cards.size >= smallest_deck and @pick_for_deck() is some(pick) { return pick }
  @deck = Deck.shuffled(edit @rng)
  @pick_for_deck() else panic("a game is longer than the list of questions that suit a fresh deck")
}

// Skipped questions go to the back of the queue, since they may suit a later deck.
fn Host.pick_for_deck(edit self) -> Pick? {
  var skips = List<Skip>()
  for _ in 0..@waiting.size {
    question = @waiting.remove(0)
    deal = Deal(question, @deck) catch skip {
      skips.push(skip)
      @waiting.push(question)
      continue
    }

    @deck.discard_hand()
    return Pick { deal, skips }
  }

  none
}
