// The rows that the server saves, and their indexes. The page has its own types, so nothing that's
// added here reaches a browser by accident.
import unicode
import server/private_rows { Private }
import server/store
import ../share/amounts { Amounts, Change, Note, Step }
import ../share/good { Details }

pub data Good { details: Details, is_retired: Bool = false }

// The index is for listing goods in order. Whether a new name is free goes by `spelling.key`, which
// goods from an earlier release may share.
pub data GoodIndexes { name: store.Index<Text> }

pub GoodIndexes is store.Indexes<Text, Good> {
  fn add_keys(edit self, _id: Text, good: Good) {
    @name.add_unique(unicode.name_key(good.details.name))
  }
}

// By posting one, its poster agrees to trade these amounts with anyone until `closes_at`. Its terms
// never change, so an edit withdraws it and posts a new version, under a new id.
pub data Offer {
  poster_id: Text,
  offered_id: Text,
  wanted_id: Text,
  amounts: Amounts,
  note: Note,
  posted_at: Moment,
  closes_at: Moment,
  withdrawn_by: Text? = none,    // the poster's id, or that of a steward who took it down
  withdrawn_at: Moment? = none,  // An earlier release didn't save this.

  // Whether it's been saved that `closes_at` has passed, which no clock can then undo. This doesn't
  // say when or by whom, since a counter can set it, and counters are private.
  is_past_closing: Bool = false,

  first_id: Text? = none,  // if an edit posted this, the id of the offer's first version
} where offered_id != wanted_id

pub data OfferIndexes {
  poster: store.Index<Text>,
  good: store.Index<Text>,
  closing: store.Index<Moment>,  // of those that aren't withdrawn, or saved as past closing
}

pub OfferIndexes is store.Indexes<Text, Offer> {
  fn add_keys(edit self, _id: Text, offer: Offer) {
    @poster.add(offer.poster_id)
    @good.add(offer.offered_id)
    @good.add(offer.wanted_id)
    if offer.withdrawn_by is none and not offer.is_past_closing { @closing.add(offer.closes_at) }
  }
}

pub data Move { by_id: Text, step: Step, note: Note, at: Moment }

// The counters between an offer's poster and one other person, the taker. Only the latest move
// binds anyone.
pub data Haggle { latest: Move, earlier: List<Move> = [] }

pub data HaggleIndexes { taker: store.Index<Text> }

pub HaggleIndexes is store.Indexes<(Text, Text), Private<Haggle>> {
  fn add_keys(edit self, _key: (Text, Text), stored: Private<Haggle>) { @taker.add(stored.owner) }
}

// A trade as it was first agreed. `number` counts the trades from 1, in the order that they were
// agreed. The rates go by that and not by `at`, since a station's clock can be set back.
pub data Trade {
  number: Int,
  poster_id: Text,
  taker_id: Text,
  offered_id: Text,
  wanted_id: Text,
  amounts: Amounts,
  at: Moment,
} where poster_id != taker_id and offered_id != wanted_id

pub data TradeIndexes { number: store.Index<Int>, person: store.Index<Text> }

pub TradeIndexes is store.Indexes<Text, Trade> {
  fn add_keys(edit self, _offer_id: Text, trade: Trade) {
    @number.add_unique(trade.number)
    @person.add(trade.poster_id)
    @person.add(trade.taker_id)
  }
}

// A change that both of a trade's people agreed to, and when they did.
pub data Amendment { change: Change, at: Moment }

// Only a request that's `:standing` binds its asker.
pub type Fate = standing | declined | taken_back | agreed

// The latest request to change a trade. `number` counts that trade's requests from 1, which tells
// this one from an earlier one for the same change.
pub data Request { number: Int, by_id: Text, change: Change, note: Note, at: Moment, fate: Fate }

// `given` is how much its owner had then given in all. It's none in a tick from an earlier release,
// which is for the amounts first agreed.
pub data Tick { given: Int?, at: Moment }

// One person's ticks for a trade, oldest first. They're all kept so that each can be undone.
pub data Handover { ticks: List<Tick> }

pub Handover is store.Row {
  version = 2
  fn upgrade(take ticked_at: Moment) -> Handover {
    Handover { ticks: [Tick { given: none, at: ticked_at }] }
  }
}
