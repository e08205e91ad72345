// An offer, as it's pinned to the board.
import avatar { Avatar }
import icons { Icon }
import widgets/relative_time { RelativeTime }
import ../../share/good { Good }
import ../../src/access { Status }
import ../../src/offers { Offer }
import ./rate_note { RateNote }

// `children` are the buttons.
pub view OfferCard(offer: Offer, children: view()) {
  <article class="card offer" class.mine={offer.is_mine} aria-label={summary(offer)}>
    <header>
      <Avatar name={Str(offer.poster)}/>
      <strong>
        if offer.is_mine { "Your offer" } else { {offer.poster} }
      </strong>
      <small class="muted">
        if offer.status is :open {
          "Closes " <RelativeTime at={offer.closes_at}/>
        } else {
          {status_label(offer.status)}
        }
      </small>
    </header>
    <div class="terms">
      <Side
        verb={if offer.is_mine { "You give" } else { "Gives" }}
        good={offer.goods.offered}
        amount={offer.amounts.offered}
      />
      <Icon name={icons.arrow_left_right}/>
      <Side
        verb={if offer.is_mine { "You want" } else { "Wants" }}
        good={offer.goods.wanted}
        amount={offer.amounts.wanted}
      />
    </div>
    if not offer.note.is_blank() { <p class="note">"“{offer.note.trim()}”"</p> }
    if offer.status is :open {
      <RateNote going={offer.going} amounts={offer.amounts} is_poster={offer.is_mine}/>
    }
    <footer class="row">children()</footer>
  </article>
}

view Side(verb: Str, good: Good, amount: Int) {
  <div class="half">
    <small class="muted">{verb}</small>
    <span class="picture" aria-hidden="true">{good.emoji()}</span>
    <strong>{good.count(amount)}</strong>
    <span>"of {good.name()}"</span>
  </div>
}

pub table status_label(status: Status) -> Str {
  :open       => "Open"
  :traded     => "Traded"
  :called_off => "Called off"
  :withdrawn  => "Withdrawn"
  :taken_down => "Taken down by a steward"
  :edited     => "Edited"
  :expired    => "Ran out"
}

pub fn summary(offer: Offer) -> Text { offer.goods.summary(offer.poster, offer.amounts) }
