// Where each game's shuffles come from. It's a port so that a page test can choose the cards.

pub port Seeds {
  next() -> Int
}

pub data RandomSeeds {}

pub RandomSeeds is Seeds {
  fn next(self) -> Int { Random.below(1 << 52) }
}
