// How much of each good changes hands.

pub type Amount = Int where 1 <= it <= 999, "Enter a whole number from 1 to 999."

// These are always from the side of whoever posted the offer, even in someone else's counter. The
// poster gives `offered`, and gets `wanted`.
pub data Amounts { offered: Amount, wanted: Amount }

// For a form whose fields may be blank.
pub fn Amounts.of_both(offered: Amount?, wanted: Amount?) -> Amounts? {
  Amounts { offered: try offered, wanted: try wanted }
}

pub type Note = Text where it.char_count() <= 200, "Keep the note to 200 characters."

// In a haggle, either person may propose amounts, which they then stand by, or walk away.
pub type Step = propose(Amounts) | walk_away

// What a trade's two people may agree to do to it afterward.
pub type Change = correct(Amounts) | call_off
