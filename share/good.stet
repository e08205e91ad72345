// The things that the crew trade, and how they're written in a sentence.
import ./amounts { Amounts }
import ./name { Name }

// A form shows the message that follows each `where`.
pub type GoodName = Text
  where not it.is_blank() and it.char_count() <= 30, "Enter a name of up to 30 characters."

pub type Unit = Text
  where not it.is_blank() and it.char_count() <= 15, "Enter a unit of up to 15 characters."

pub table Picture | emoji: Str {
  chocolate       | "🍫"
  coffee          | "☕"
  tea             | "🍵"
  cookie          | "🍪"
  candy           | "🍬"
  honey           | "🍯"
  nuts            | "🥜"
  popcorn         | "🍿"
  noodles         | "🍜"
  chili           | "🌶️"
  cheese          | "🧀"
  meat            | "🥓"
  can             | "🥫"
  orange          | "🍊"
  apple           | "🍎"
  greens          | "🥬"
  soda            | "🥤"
  beer            | "🍺"
  wine            | "🍷"
  socks           | "🧦"
  lotion          | "🧴"
  battery         | "🔋"
  book            | "📚"
  parcel          | "📦"
}

// `name` is written as it would be in the middle of a sentence. `unit` and `units` are what it's
// counted in, such as "bar" and "bars". To show any of them, call Good's methods, which give a
// Name.
pub data Details { name: GoodName, unit: Unit, units: Unit, picture: Picture }

pub data Good { key id: Text, details: Details, is_retired: Bool }

pub fn Good.name(self) -> Name { Name(@details.name) }

pub fn Good.emoji(self) -> Text { @details.picture.emoji }

// The name as it's written by itself, or at the start of a sentence.
pub fn Good.title(self) -> Name {
  first = @details.name.first_bytes(1)
  Name("{first.upper_ascii()}{@details.name.strip_prefix(first) else ""}")
}

pub fn Good.unit(self) -> Name { Name(@details.unit) }
pub fn Good.units(self) -> Name { Name(@details.units) }

pub fn Good.unit_for(self, amount: Int) -> Name {
  if amount == 1 { @unit() } else { @units() }
}

// As in "3 bars".
pub fn Good.count(self, amount: Int) -> Text { "{amount} {@unit_for(amount)}" }

// As in "3 bars of chocolate".
pub fn Good.amount(self, amount: Int) -> Text { "{@count(amount)} of {@name()}" }

// The two goods in an offer. Its poster gives `offered`, and gets `wanted`.
pub data Pair { offered: Good, wanted: Good }

// As in "3 bars of chocolate for 1 bag of coffee".
pub fn Pair.describe(self, amounts: Amounts) -> Text {
  "{@offered.amount(amounts.offered)} for {@wanted.amount(amounts.wanted)}"
}

// As in "Ann's 3 bars of chocolate for 1 bag of coffee". It tells one offer or trade from another,
// for those who can't see which card or row a button is on.
pub fn Pair.summary(self, poster: Name, amounts: Amounts) -> Text {
  "{poster}'s {@describe(amounts)}"
}

pub fn Pair.has(self, id: Str) -> Bool { @offered.id == id or @wanted.id == id }
