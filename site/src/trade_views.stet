// How a trade reads, wherever it's shown.
import locale
import ../../src/trades { Trade }

// What has happened to it since it was first agreed, if anything.
pub fn mark(trade: Trade) -> Text {
  if trade.is_called_off { return "Called off" }
  if trade.amendments.is_empty() { "" } else { "Corrected" }
}

pub fn summary(trade: Trade) -> Text { trade.goods.summary(trade.poster, trade.amounts) }

// `children` follow the sentence.
pub view Outcome(trade: Trade, children: view()) {
  live deal = "{trade.poster} traded {trade.goods.describe(trade.amounts)} with {trade.taker} on {locale.moment_date(trade.at)}."

  <div class="alert" class.success={not trade.is_called_off}>
    <p>
      if trade.is_called_off {
        <s>{@deal}</s> " " <strong>"Called off."</strong>
      } else if trade.amendments.is_empty() {
        <span>{@deal}</span>
      } else {
        "{@deal} " <strong>"Corrected"</strong> " from {trade.goods.describe(trade.first_amounts)}."
      }
      children()
    </p>
  </div>
}
