// Drawings of cards. The suits are paths, since some devices would draw their characters as emoji.
import ../rules/cards { Card, Suit, rank_symbol }
import ../rules/kinds { Kind }

// Each outline fills a square that's 100 wide.
table outline(suit: Suit) -> Literal {
  :spades   => "M50 2C36 24 6 38 6 60c0 22 28 28 40 10-1 13-5 21-13 28h34c-8-7-12-15-13-28 12 18 40 12 40-10C94 38 64 24 50 2Z"
  :hearts   => "M50 96C36 74 4 56 4 31 4 3 42-2 50 26 58-2 96 3 96 31 96 56 64 74 50 96Z"
  :diamonds => "M50 0Q67 28 90 50 67 72 50 100 33 72 10 50 33 28 50 0Z"
  :clubs    => "M35 40a22 22 0 1 1 30 0 22 22 0 1 1-11 29c1 14 5 22 13 29H33c8-7 12-15 13-29a22 22 0 1 1-11-29Z"
}

pub view SuitMark(suit: Suit) {
  <svg class="suit-mark" viewBox="0 0 100 100" aria-hidden="true"><path d={outline(suit)}/></svg>
}

pub view CardFace(card: Card, is_dim: Bool = false) {
  <svg
    class="card-face"
    class.red={card.suit.is_red}
    class.dim={is_dim}
    viewBox="0 0 100 140"
    role="img"
    aria-label={card.name()}
  >
    <rect class="paper" width="100" height="140" rx="9"/>
    <text x="9" y="35">{rank_symbol(card.rank)}</text>
    if Kind.faces.has(card) {
      <path class="crown" d="M24 74 18 48l18 12 14-20 14 20 18-12-6 26Z"/>
      <path d={outline(card.suit)} transform="translate(24 79) scale(0.52)"/>
    } else {
      <path d={outline(card.suit)} transform="translate(17 55) scale(0.66)"/>
    }
    <path d={outline(card.suit)} transform="translate(71 12) scale(0.2)"/>
  </svg>
}

// A card's back shows the prize that goes when it's turned.
pub view CardBack(prize: Int) {
  <svg class="card-back" viewBox="0 0 100 140" role="img" aria-label="face down">
    <rect class="paper" width="100" height="140" rx="9"/>
    <rect class="field" x="4" y="4" width="92" height="132" rx="6"/>
    <path
      class="lattice"
      d="M50 10 90 70 50 130 10 70ZM10 10H90V130H10ZM10 10 90 130M90 10 10 130M50 10V130"
    />
    <circle cx="50" cy="70" r="29"/>
    <text x="50" y="78">{prize}</text>
  </svg>
}
