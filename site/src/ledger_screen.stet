// Every trade of the winter.
import fields
import locale
import extra/data_table
import ../../src/trades { Trade }
import ./shell { Shell }
import ./trade_views { mark }

// A trade in the words that the table shows and searches. `first_gave` and `first_got` are blank
// unless it's been corrected.
pub data Line {
  id: Text,
  number: Int,
  at: Moment,
  poster: Text,
  gave: Text,
  taker: Text,
  got: Text,
  first_gave: Text,
  first_got: Text,
  mark: Text,
  is_called_off: Bool,
}

pub Line is fields.Fields

fn line(trade: Trade) -> Line {
  (offered, wanted) = (trade.goods.offered, trade.goods.wanted)
  is_corrected = trade.amendments.any(it => it.change is :correct(_))
  Line {
    id: trade.id,
    number: trade.number,
    at: trade.at,
    poster: trade.poster.text(),
    gave: "{offered.emoji()} {offered.amount(trade.amounts.offered)}",
    taker: trade.taker.text(),
    got: "{wanted.emoji()} {wanted.amount(trade.amounts.wanted)}",
    first_gave: if is_corrected { offered.count(trade.first_amounts.offered) } else { "" },
    first_got: if is_corrected { wanted.count(trade.first_amounts.wanted) } else { "" },
    mark: mark(trade),
    is_called_off: trade.is_called_off,
  }
}

fn tally(all: [Trade]) -> Text {
  called_off = all.count(trade => trade.is_called_off)
  standing = "{(all.size - called_off).with_noun("trade", "trades")} so far"
  if called_off == 0 { return "{standing}. Every rate comes from these." }
  "{standing}, and {called_off.with_commas()} called off. Every rate comes from those that stand."
}

view LedgerScreen() at "/ledger" in Shell {
  live all = await Server.trades.ledger()
  live lines = @all.map(line)
  live columns = [
    data_table.column("at", "When"),
    data_table.column("poster", "Who"),
    data_table.column("gave", "Gave", sortable: false, also_shows: ["mark"]),
    data_table.column("taker", "To"),
    data_table.column("got", "For", sortable: false),
  ]
  live table = data_table.table(@lines, it => it.id, @columns)

  <title>"Ledger"</title>
  <header>
    <hgroup>
      <h1>"The ledger"</h1>
      <p>{tally(@all)}</p>
    </hgroup>
    <data_table.Search table={@table} label="Search people and goods"/>
  </header>
  <data_table.Table table={@table} label="Trades" empty="Nobody has traded yet.">
    view cell(row, field) {
      match field {
        "at" => {
          <a class="row-link" href="/trades/{row.id}">{locale.date_time(row.at)}</a>
          if row.mark != "" {
            " " <span class="badge" class.warning={not row.is_called_off}>{row.mark}</span>
          }
        }
        "gave" => <Words text={row.gave} first={row.first_gave} is_struck={row.is_called_off}/>
        "got" => <Words text={row.got} first={row.first_got} is_struck={row.is_called_off}/>
        else => <Words text={@table.cell_text(row, field)} is_struck={row.is_called_off}/>
      }
    }
  </data_table.Table>
  <data_table.Footer table={@table}/>
}

view Words(text: Str, first: Str = "", is_struck: Bool) {
  <div class="words">
    if is_struck { <s>{text}</s> } else { {text} }
    if first != "" { <small>"First agreed: {first}"</small> }
  </div>
}
