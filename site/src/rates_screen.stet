// What one good goes for in each of the others.
import fields
import router
import extra/data_table
import widgets/relative_time { RelativeTime }
import ../../src/goods
import ../../src/rates { Line, Sheet }
import ./quote_views { BasisLabel, OtherWayRound, Sparkline }
import ./shell { Shell }

view RatesScreen(good: Text? = none) at "/rates" in Shell {
  live goods = await Server.goods.list()
  live found = await Server.rates.sheet(good)

  <title>"Rates"</title>
  if @found is none {
    <h1>"Rates"</h1>
    <p class="empty">"There are no goods yet, so there are no rates."</p>
  }

  sheet = @found else return

  <header>
    <hgroup>
      <h1>"The going rate for {sheet.good.name()}"</h1>
      <p>"The middle ratio of a pair's last five trades, or its latest trade if it has fewer."</p>
    </hgroup>
  </header>
  <div class="chips" role="group" aria-label="Show the rates for">
    for it in @goods if not it.is_retired or it.id == sheet.good.id {
      <button
        aria-label={it.title()}
        aria-pressed={it.id == sheet.good.id}
        on.click={router.replace("/rates?good={it.id}")}
      >
        "{it.emoji()} {it.title()}"
      </button>
    }
  </div>
  <RateTable sheet={sheet}/>
}

// What the table sorts a line by.
pub data Row { id: Text, name: Text, rate: F64?, last_traded: Moment? }

pub Row is fields.Fields

fn row_for(line: Line) -> Row {
  Row {
    id: line.other.id,
    name: line.other.title().text(),
    rate: line.quote.map(quote => quote.ratio.value()),
    last_traded: line.quote?.last_traded,
  }
}

view RateTable(sheet: Sheet) {
  // The pairs that have nothing to show go last.
  live rows = sheet.lines.sorted_by(line => line.quote is none).map(row_for)
  live columns = [
    data_table.column("name", "In"),
    data_table.column("rate", "{sheet.good.count(1)} goes for"),
    data_table.column("basis", "Based on", has_data: false),
    data_table.column("trend", "Trend", has_data: false),
    data_table.column("last_traded", "Last traded"),
  ]
  live table = data_table.table(@rows, row => row.id, @columns)

  <data_table.Table table={@table} label="Rates" empty="There's nothing else to swap it for yet.">
    view cell(row, field) {
      line = sheet.lines.first_where(it => it.other.id == row.id) else return
      if field == "name" {
        <a class="row-link good" href="/rates/{sheet.good.id}/{row.id}">
          "{line.other.emoji()} {row.name}"
        </a>
      } else {
        <RateCell line={line} field={field}/>
      }
    }
  </data_table.Table>
  if @table.page_count > 1 { <data_table.Footer table={@table}/> }
}

view RateCell(line: Line, field: Str) {
  if line.quote is none and field == "basis" { <span class="muted">"No trades to go by"</span> }

  quote = line.quote else return

  match field {
    "rate" => <div class="rate">
      <strong>{quote.fetches()}</strong>
      <OtherWayRound quote={quote}/>
    </div>
    "basis" => <BasisLabel basis={quote.basis}/>
    "trend" => <Sparkline trend={line.trend}/>
    else => if quote.last_traded is some(at) {
      <RelativeTime at={at} is_past={true}/>
    } else {
      <span class="muted">"Never"</span>
    }
  }
}
