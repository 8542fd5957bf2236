// The host chooses each question, and looks after the deck.
import random { Rng }
import ./cards { Deck, all_cards, hand_size }
import ./deals { Deal, Skip }
import ./questions { Question, all_questions }

// Used cards stay out, so the odds drift from one question to the next. A deck lasts for four
// hands, since a fifth would leave only two cards unaccounted for.
const smallest_deck = 2 * hand_size

pub type Host { rng: Rng, pub readonly deck: Deck, pub readonly waiting: List<Question> }
  claim @waiting.all_distinct(question => question.text)
  claim every question in @waiting { all_questions.has(question) }

// `skips` has the questions that the host passed over to reach this one.
pub data Pick { deal: Deal, skips: List<Skip> }

pub fn Host.new(seed: Int) -> Host {
  claim is_permutation(result.waiting, all_questions)
  claim is_permutation(result.deck.cards, all_cards)

  var rng = random.new(seed), waiting = copy all_questions
  rng.shuffle(edit waiting)
  proof permutation_distinct(waiting, all_questions, question => question.text)
  Host { deck: Deck.shuffled(edit rng), rng, waiting }
}

pub fn Host.pick(edit self) -> Pick {
  // The question that's asked leaves the queue, and no other does.
  claim is_permutation(@waiting + [result.deal.question], old @waiting)
  claim (old @waiting).has(result.deal.question)
  claim every question in @waiting {
    (old @waiting).has(question) and question.text != result.deal.question.text
  }

  // The hand comes off the same deck or a whole new one, and stays out.
  claim result.deal.cards == old @deck.cards or is_permutation(result.deal.cards, all_cards)
  claim @deck.cards == result.deal.cards[hand_size..]

  if @deck.cards.size >= smallest_deck and @pick_for_deck() is some(pick) { return pick }
  @deck = Deck.shuffled(edit @rng)
  @pick_for_deck() else panic("a game is longer than the list of questions that suit a fresh deck")
}

// Skipped questions go to the back of the queue, since they may suit a later deck.
fn Host.pick_for_deck(edit self) -> Pick? {
  require @deck.cards.size >= hand_size
  claim match result {
    some(pick) => is_permutation(@waiting + [pick.deal.question], old @waiting)
      and pick.deal.cards == old @deck.cards
      and @deck.cards == pick.deal.cards[hand_size..]
    none => @waiting == old @waiting
  }

  var skips = List<Skip>()
  for tried in 0..@waiting.size {
    invariant @waiting == (old @waiting)[tried..] + (old @waiting)[..tried]

    question = @waiting.remove(0)
    deal = Deal(question, @deck) catch skip {
      skips.push(skip)
      @waiting.push(question)
      continue
    }

    @deck.discard_hand()
    return Pick { deal, skips }
  }

  none
}
