// The ways that a rate is drawn.
import ../../share/quote { Basis, Quote }
import ../../share/ratio { Ratio }

// This goes beside every rate. An estimate's stands out.
pub view BasisLabel(basis: Basis) {
  <span class="basis" class.estimate={basis is :estimate(_)}>{basis.label()}</span>
}

// Nobody can picture "0.17 bottles", so a rate that's under 1 has this beside it.
pub view OtherWayRound(quote: Quote) {
  if quote.from_dearer() == quote { return }
  <small class="muted">
    "{quote.flipped().fetches()} of {quote.from.name()} for {quote.to.count(1)}"
  </small>
}

// A small line of how a rate has moved, with one step for each trade.
pub view Sparkline(trend: List<Ratio>) {
  [first, .., last] = trend else return

  <svg
    class="sparkline"
    viewBox="-3 -3 86 26"
    role="img"
    aria-label="From {first.figure()} to {last.figure()}"
  >
    <polyline points={sparkline_points(trend)}/>
  </svg>
}

fn sparkline_points(trend: [Ratio]) -> Text {
  values = trend.map(ratio => ratio.value())
  (low, high) = (values.min() else 0.0, values.max() else 0.0)
  var points = List<Text>()
  for i, value in values {
    height = if high == low { 0.5 } else { (value - low) / (high - low) }
    points.push("{80 * i / (values.size - 1)},{(20.0 - 20.0 * height).to_fixed(0)}")
  }

  points.join(" ")
}
