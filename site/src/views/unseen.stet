// A chart of the cards that haven't been seen since the last shuffle, and their totals.
import ../rules/cards { Card, Suit, cards_of, rank_symbol }
import ../rules/questions { Question }
import ../rules/totals { totals }
import ./card_art { SuitMark }

pub view Unseen(question: Question, cards: List<Card>) {
  <section class="unseen" aria-label="Cards still unseen">
    <p><b>{cards.size}</b> " cards unseen"</p>
    <dl class="totals">
      for total in totals(question, cards) key total.label {
        <div><dt>{total.label}</dt> <dd>{total.unseen}</dd></div>
      }
    </dl>
    <ul>
      for suit in Suit.all {
        <li class.red={suit.is_red}>
          <SuitMark suit={suit}/>
          <span class="sr-only">{suit.name}</span>
          for card in cards_of(suit) key card.rank {
            is_gone = not cards.has(card)
            <span class="rank" class.gone={is_gone} aria-hidden={is_gone}>
              {rank_symbol(card.rank)}
            </span>
          }
        </li>
      }
    </ul>
  </section>
}
