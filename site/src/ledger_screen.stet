// Every trade of the winter.
import fields
import locale
import extra/data_table
import ../../src/trades { Trade }
import ./shell { Shell }

// A trade in the words that the table shows and searches.
pub data Line {
  id: Text,
  number: Int,
  at: Moment,
  poster: Text,
  gave: Text,
  taker: Text,
  got: Text,
}

pub Line is fields.Fields

fn line(trade: Trade) -> Line {
  (offered, wanted) = (trade.goods.offered, trade.goods.wanted)
  Line {
    id: trade.id,
    number: trade.number,
    at: trade.at,
    poster: trade.poster,
    gave: "{offered.emoji()} {offered.amount(trade.amounts.offered)}",
    taker: trade.taker,
    got: "{wanted.emoji()} {wanted.amount(trade.amounts.wanted)}",
  }
}

view LedgerScreen() at "/ledger" in Shell {
  live all = await Server.trades.ledger()
  live lines = @all.map(line)
  live columns = [
    data_table.column("at", "When"),
    data_table.column("poster", "Who"),
    data_table.column("gave", "Gave", sortable: false),
    data_table.column("taker", "To"),
    data_table.column("got", "For", sortable: false),
  ]
  live table = data_table.table(@lines, it => it.id, @columns)

  <title>"Ledger"</title>
  <header>
    <hgroup>
      <h1>"The ledger"</h1>
      <p>"{@all.size.with_noun("trade", "trades")} so far. Every rate comes from these."</p>
    </hgroup>
    <data_table.Search table={@table} label="Search people and goods"/>
  </header>
  <data_table.Table table={@table} label="Trades" empty="Nobody has traded yet.">
    view cell(row, field) {
      if field == "at" { {locale.date_time(row.at)} } else { {@table.cell_text(row, field)} }
    }
  </data_table.Table>
  <data_table.Footer table={@table}/>
}
