// The row of ten cards.
import ../rules/cards { hand_size }
import ../rules/play { Play }
import ../rules/rounds { prize }
import ./card_art { CardBack, CardFace }

pub view Hand(play: Play) {
  live is_about_places = play.round.deal.question.rule is :measure(:place_of(_), _)

  <ol class="hand" aria-label="The ten cards">
    for place in 0..hand_size {
      is_next = place == play.round.turned
      <li class.turned={place < play.round.turned} class.next={is_next}>
        <div class="flipper">
          // A face isn't on the page at all until it's turned, so there's nothing to peek at.
          if play.round.face_up().get(place) is some(card) {
            <div class="front">
              <CardFace card={card} is_dim={not play.round.deal.question.is_about(card)}/>
            </div>
          }
          <div class="back" aria-hidden={place < play.round.turned}>
            <CardBack prize={prize(place)}/>
          </div>
        </div>
        if @is_about_places { <span class="place">{place + 1}</span> }
        if is_next {
          <div class="fuse" style.width="{play.card_timer.fraction_left() * 100.0}%"></div>
        }
      </li>
    }
  </ol>
}
