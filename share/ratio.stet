// Rates are kept as fractions of whole numbers, so that they compare exactly.
import ./amounts { Amount }

// The largest is in an estimate, which multiplies two trades' amounts.
pub type Count = Int where 1 <= it <= 999 * 999

// `give` units of one good fetch `get` units of another.
pub data Ratio { give: Count, get: Count }

// Whether this fetches less for each unit than `other` does.
pub fn Ratio.is_below(self, other: Ratio) -> Bool { @get * other.give < other.get * @give }

// The same rate, seen from the other good.
pub fn Ratio.flipped(self) -> Ratio { Ratio { give: @get, get: @give } }

// The rate of swapping at this one, and then swapping what that fetched at `next`.
pub fn Ratio.then(self, next: Ratio) -> Ratio {
  Ratio { give: @give * next.give, get: @get * next.get }
}

// What `amount` units fetch, to two decimals, or to two digits if that would lose them.
pub fn Ratio.figure(self, amount: Amount = 1) -> Text {
  var scale = 100, decimals = 2
  while amount * @get * scale < 10 * @give {
    scale *= 10
    decimals += 1
  }

  rounded = (2 * amount * @get * scale + @give) / (2 * @give)
  var fraction = rounded % scale
  if fraction == 0 { return (rounded / scale).with_commas() }
  while fraction % 10 == 0 {
    fraction /= 10
    decimals -= 1
  }

  "{(rounded / scale).with_commas()}.{fraction.zero_pad(decimals)}"
}

// How much one unit fetches. This is inexact, so it's only for drawing and for ordering a table.
pub fn Ratio.value(self) -> F64 { F64(@get) / F64(@give) }
