import ./cards { Card, all_cards }
import ./helpers { parse_cards, question_about }
import ./setup { Length }

fn largest_share(deals: [Int]) -> F64 { F64(deals.max() else 0) / F64(deals.sum()) }

test "a lopsided question is skipped, and waits for a later deck" {
  (red_kings, aces, rarest) =
    (question_about("red kings"), question_about("aces"), question_about("rarest"))
  var host = Host { ..Host(1), waiting: [red_kings, aces, rarest] }
  pick = host.pick()
  expect pick.deal.question == aces
  expect host.waiting == [rarest, red_kings]

  // Both red kings are among the 42 cards left over in 42 × 41 of 52 × 51 deals.
  expect pick.skips.map(skip => (skip.question, skip.odds.chance(0).text())) == [(red_kings, "65%")]
}

test "the host shuffles early when no question suits the deck" {
  aces = question_about("aces")
  var seed = 0
  while Host(seed).deck.cards[..10].count(card => card.rank == 1) < 3 { seed += 1 }
  var host = Host { ..Host(seed), waiting: [question_about("rarest"), aces] }
  _ = host.pick()
  pick = host.pick()
  expect pick.deal.question == aces and pick.deal.cards.size == 52 and pick.skips.is_empty()
}

test "fifteen questions suit a fresh deck, which is enough for the longest game" {
  expect all_questions.count(question => largest_share(question.odds([], all_cards).deals) <= 0.5)
    == 15
  expect longest_game == 15 and Length.all.all(length => length.questions <= 15)
}

test "a long game repeats no question, and no card until the deck is shuffled" {
  var host = Host(each(0..8)), asked = Set<Text>(), used = List<Card>()
  for number in 1..=15 {
    pick = host.pick()
    asked.add(pick.deal.question.text)
    expect asked.size == number
    expect largest_share(pick.deal.odds[0].deals) <= 0.5
    expect pick.skips.all(skip => largest_share(skip.odds.deals) > 0.5)

    if pick.deal.cards.size == 52 { used.clear() }
    expect pick.deal.cards.size == 52 - used.size and pick.deal.cards.size >= 22
    expect Set.of(used + pick.deal.cards).size == 52
    used.extend(pick.deal.hand())
  }
}

test "a deck lasts for four questions" {
  var host = Host(1)
  expect List.filled_by(5, _ => host.pick().deal.cards.size) == [52, 42, 32, 22, 52]
}

test "stacked cards are dealt first, and leave the deck whole and the questions as they were" {
  stacked = parse_cards("2♥ 5♠ 9♣ K♦ 7♥ 3♠ J♣ 4♦ 8♠ Q♥ A♣")
  var host = Host(1, stacked: stacked)
  expect Set.of(host.deck.cards).size == 52 and host.waiting == Host(1).waiting
  expect host.pick().deal.hand() == stacked[..10]
  expect host.pick().deal.hand()[0] == stacked[10]
}
