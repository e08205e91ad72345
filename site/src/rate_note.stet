// Sets some amounts beside the going rate, for someone who is deciding on them.
import ../../share/amounts { Amounts }
import ../../share/quote { Lean, Quote }
import ./quote_views { BasisLabel }

// `going` is from the offered good to the wanted one, and `is_poster` says which side is reading.
pub view RateNote(going: Quote?, amounts: Amounts?, is_poster: Bool) {
  <div class="rate-note">
    if going is some(quote) {
      plain = quote.from_dearer()
      <a href="/rates/{plain.from.id}/{plain.to.id}">
        "{plain.from.amount(1)} goes for {plain.fetches()} of {plain.to.name()}"
      </a>
      <BasisLabel basis={quote.basis}/>
      if amounts is some(proposed) {
        <Verdict lean={quote.lean(proposed)} is_poster={is_poster}/>
      }
    } else {
      <span class="muted">"No going rate yet. This trade would set it."</span>
    }
  </div>
}

view Verdict(lean: Lean, is_poster: Bool) {
  if lean is :even {
    <span class="badge">"About even"</span>
  } else if (lean is :poster) == is_poster {
    <span class="badge success">"In your favor"</span>
  } else {
    <span class="badge warning">"In their favor"</span>
  }
}
