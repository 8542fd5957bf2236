import ./cards { Card, all_cards }
import ./helpers { eight_recent, parse_cards, question_about, recent_of, red }
import ./setup { Length }

fn largest_share(deals: [Int]) -> F64 { F64(deals.max() else 0) / F64(deals.sum()) }

test "a lopsided question is skipped, and waits for a later deck" {
  (red_kings, aces, rarest) =
    (question_about("red kings"), question_about("aces"), question_about("rarest"))
  var host = Host { ..Host(1), waiting: [red_kings, aces, rarest] }
  pick = host.pick()
  expect pick.deal.question == aces
  expect host.waiting == [rarest, red_kings]

  // Both red kings are among the 42 cards left over in 42 × 41 of 52 × 51 deals.
  expect pick.skips.map(skip => (skip.question, skip.odds.chance(0).text())) == [(red_kings, "65%")]
}

test "the host shuffles early when no question suits the deck" {
  aces = question_about("aces")
  var seed = 0
  while Host(seed).deck.cards[..10].count(card => card.rank == 1) < 3 { seed += 1 }
  var host = Host { ..Host(seed), waiting: [question_about("rarest"), aces] }
  _ = host.pick()
  pick = host.pick()
  expect pick.deal.question == aces and pick.deal.cards.size == 52 and pick.skips.is_empty()
}

test "fifteen questions suit a fresh deck, which is enough for the longest game" {
  expect all_questions.count(question => largest_share(question.odds([], all_cards).deals) <= 0.5)
    == 15
  expect longest_game == 15 and Length.all.all(length => length.questions <= 15)
}

test "a long game repeats no question, and no card until the deck is shuffled" {
  var host = Host(each(0..8)), asked = Set<Text>(), used = List<Card>()
  for number in 1..=15 {
    pick = host.pick()
    asked.add(pick.deal.question.text)
    expect asked.size == number
    expect largest_share(pick.deal.odds[0].deals) <= 0.5
    expect pick.skips.all(skip => largest_share(skip.odds.deals) > 0.5)

    if pick.deal.cards.size == 52 { used.clear() }
    expect pick.deal.cards.size == 52 - used.size and pick.deal.cards.size >= 22
    expect Set.of(used + pick.deal.cards).size == 52
    used.extend(pick.deal.hand())
  }
}

test "a deck lasts for four questions" {
  var host = Host(1)
  expect List.filled_by(5, _ => host.pick().deal.cards.size) == [52, 42, 32, 22, 52]
}

test "stacked cards are dealt first, and leave the deck whole and the questions as they were" {
  stacked = parse_cards("2♥ 5♠ 9♣ K♦ 7♥ 3♠ J♣ 4♦ 8♠ Q♥ A♣")
  var host = Host(1, stacked: stacked)
  expect Set.of(host.deck.cards).size == 52 and host.waiting == Host(1).waiting
  expect host.pick().deal.hand() == stacked[..10]
  expect host.pick().deal.hand()[0] == stacked[10]
}

test "a skipped question is still tried before one that's held back" {
  (red_kings, hearts, rarest) =
    (question_about("red kings"), question_about("many hearts"), question_about("rarest"))
  stacked = parse_cards("K♥ 2♠ 3♠ 4♦ 5♦ 6♣ 7♣ 8♥ 9♠ 10♦")
  var host = Host {
    ..Host(1, stacked: stacked, held_back: recent_of([rarest.text])),
    waiting: [rarest, red_kings, hearts],
  }

  for expected in [hearts, rarest] {
    pick = host.pick()
    expect pick.deal.question == expected and pick.skips.map(skip => skip.question) == [red_kings]
  }
}

// With three aces gone, "None" is 76% likely.
test "the host asks a held-back question that suits the deck, and doesn't shuffle to avoid it" {
  (aces, hearts, rarest) =
    (question_about("aces"), question_about("many hearts"), question_about("rarest"))
  stacked = parse_cards("A♥ A♠ A♦ 4♦ 5♦ 6♣ 7♣ 8♥ 9♠ 10♠")
  var host = Host {
    ..Host(1, stacked: stacked, held_back: recent_of([rarest.text])),
    waiting: [rarest, hearts, aces],
  }

  picks = List.filled_by(3, _ => host.pick().deal)
  expect picks.map(deal => (deal.question, deal.cards.size))
    == [(hearts, 52), (rarest, 42), (aces, 52)]
}

test "with eight held back, each of the other nine opens some game, and none of the eight does" {
  var openers = Set<Text>()
  for seed in 0..100 {
    var host = Host(seed, held_back: recent_of(eight_recent))
    pick = host.pick()
    openers.add(pick.deal.question.text)
    expect pick.skips.is_empty()
  }

  expect openers.size == 9 and eight_recent.all(text => not openers.has(text))
}

test "in game after game, a held-back question is asked only if no other suits the cards" {
  set_time_limit(120s)
  length = each(4, 8, 12, 15)
  var recent = Recent(), repeats = 0
  for seed in 0..12 {
    held = copy recent.texts
    var host = Host(seed, held_back: recent), asked = Set<Text>()
    for _ in 0..length {
      deal = host.pick().deal
      if held.has(deal.question.text) {
        repeats += 1
        others =
          all_questions.filter(other => not held.has(other.text) and not asked.has(other.text))
        expect others.all(other => largest_share(other.odds([], deal.cards).deals) > 0.5)
      }

      asked.add(deal.question.text)
      recent.add(deal.question)
    }

    expect asked.size == length
  }

  expect length == 4 or repeats > 0
}
