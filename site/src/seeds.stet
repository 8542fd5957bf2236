// Where each game's shuffles come from. It's a port so that a page test can choose the cards.
import ./rules/cards { Card }

// `stacked` goes on top of the first deck, since no search would find a number for a whole hand.
pub data Seed { number: Int, stacked: List<Card> = [] }

pub port Seeds {
  next() -> Seed
}

pub data RandomSeeds {}

pub RandomSeeds is Seeds {
  fn next(self) -> Seed { Seed { number: Random.below(1 << 52) } }
}
