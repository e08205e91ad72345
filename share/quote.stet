// A going rate, as the page is given it. It never comes without what it's based on.
import ./amounts { Amount, Amounts }
import ./good { Good }
import ./ratio { Ratio }

// `:latest` has how many trades there have been, and `:estimate` the good that it goes through.
pub type Basis = middle | latest(Int) | estimate(Good)

// An estimate has no `last_traded`, since its goods have never been swapped.
pub data Quote { from: Good, to: Good, ratio: Ratio, basis: Basis, last_traded: Moment? }

// As in "0.67 bags", or "≈ 0.67 bags" for an estimate.
pub fn Quote.fetches(self, amount: Amount = 1) -> Text {
  claim if @basis is :estimate(_) { result.starts_with("≈ ") }

  figure = @ratio.figure(amount)
  unit = if figure == "1" { @to.unit() } else { @to.units() }
  "{if @basis is :estimate(_) { "≈ " } else { "" }}{figure} {unit}"
}

pub fn Quote.flipped(self) -> Quote {
  Quote { ..self, from: @to, to: @from, ratio: @ratio.flipped() }
}

// The same rate from the dearer good, since "3 bars for a bag" is easier to picture than 0.33 bags.
pub fn Quote.from_dearer(self) -> Quote {
  claim result.basis == @basis and result.ratio.give <= result.ratio.get
  claim result == self
    or ((result.from, result.to) == (@to, @from)
      and result.ratio == Ratio { give: @ratio.get, get: @ratio.give })

  if @ratio.get < @ratio.give { @flipped() } else { copy self }
}

pub fn Basis.label(self) -> Text {
  claim result.starts_with("Estimate") == (self is :estimate(_))

  match self {
    :middle => "Middle of the last 5 trades"
    :latest(1) => "Only trade so far"
    :latest(count) => "Latest of {count} trades"
    :estimate(via) => "Estimate through {via.name()}"
  }
}

// The going rate from `at` until the next point. `traded` is set if it's a trade of this very pair.
pub data Point { at: Moment, rate: Ratio, is_estimate: Bool, traded: Ratio? }

// Who does better than the going rate out of some amounts.
pub type Lean = poster | even | taker

// This quote has to be from the offered good to the wanted one. Within a tenth of it counts as
// even.
pub fn Quote.lean(self, amounts: Amounts) -> Lean {
  (asked, going) = (amounts.wanted * @ratio.give, amounts.offered * @ratio.get)
  if 10 * asked > 11 * going { return :poster }
  if 10 * going > 11 * asked { :taker } else { :even }
}
