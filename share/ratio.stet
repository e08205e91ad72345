// Rates are kept as fractions of whole numbers, so that they compare exactly.

// The largest is in an estimate, which multiplies two trades' amounts.
pub type Count = Int where 1 <= it <= 999 * 999

// `give` units of one good fetch `get` units of another.
pub data Ratio { give: Count, get: Count }

// Whether this fetches less for each unit than `other` does.
pub fn Ratio.is_below(self, other: Ratio) -> Bool { @get * other.give < other.get * @give }

// The same rate, seen from the other good.
pub fn Ratio.flipped(self) -> Ratio { Ratio { give: @get, get: @give } }

// The rate of swapping at this one, and then swapping what that fetched at `next`.
pub fn Ratio.then(self, next: Ratio) -> Ratio {
  Ratio { give: @give * next.give, get: @get * next.get }
}
