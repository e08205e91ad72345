import ../../share/amounts { Amount }

fn day(number: Int) -> Moment { Moment.epoch() + 24h * number }

fn traded(on_day: Int, rate: Amount, at_ratio: Amount) -> Point {
  Point {
    at: day(on_day),
    rate: Ratio { give: 1, get: rate },
    is_estimate: false,
    traded: Ratio { give: 1, get: at_ratio },
  }
}

fn estimated(on_day: Int, rate: Amount) -> Point {
  Point { ..traded(on_day, rate, rate), is_estimate: true, traded: none }
}

fn dots_text(chart: Chart) -> Text { points_text(chart.dots.map(dot => dot.place)) }

test "the line steps at each point, runs on to now, and keeps its estimated part apart" {
  chart = lay_out([estimated(0, 1), traded(2, 2, 2), traded(5, 3, 4)], :winter, day(10)) else never
  expect chart.ticks.map(tick => tick.value) == [0.0, 1.0, 2.0, 3.0, 4.0, 5.0]
  expect points_text(chart.estimated) == "0.0,80.0 20.0,80.0"
  expect points_text(chart.direct) == "20.0,60.0 50.0,60.0 50.0,40.0 100.0,40.0"
  expect dots_text(chart) == "20.0,60.0 50.0,20.0"
}

test "a shorter span begins at the rate that held then, and leaves out earlier trades" {
  chart =
    lay_out([traded(0, 900, 900), traded(1, 2, 800), traded(25, 4, 4)], :week, day(30)) else never
  expect chart.start == day(23)
  expect points_text(chart.direct) == "0.0,60.0 28.6,60.0 28.6,20.0 100.0,20.0"
  expect dots_text(chart) == "28.6,20.0"
}

test "a trade that was dated by a fast clock doesn't carry the later ones into the future" {
  points = [traded(0, 1, 1), traded(365, 2, 2), traded(2, 3, 3), traded(5, 4, 4)]
  chart = lay_out(points, :winter, day(10)) else never
  expect dots_text(chart) == "0.0,80.0 20.0,60.0 20.0,40.0 50.0,20.0"
  expect chart.end == day(10)
}

// The days on which "All winter" draws trades that have these dates.
fn drawn_days(dated: [Int], today: Int) -> List<Int> {
  chart = lay_out(dated.map(it => traded(it, 1, 1)), :winter, day(today)) else never
  chart.dots.map(dot => {
    ms = F64(chart.start.ms()) + F64((chart.end - chart.start).ms()) * dot.place.x / 100.0
    (ms / F64(day(1).ms())).round().to_int() else never
  })
}

test "nor does it once its date has passed" {
  today = each(25, 40)
  expect drawn_days([0, 30, 2, 5, 20], today) == [0, 2, 2, 5, 20]
}

test "one trade that was dated by a slow clock is drawn with the one before" {
  expect drawn_days([0, 5, 10, 1, 15], each(25, 40)) == [0, 5, 10, 10, 15]
}

test "two such trades don't drag the earlier ones back with them" {
  expect drawn_days([10, 15, 20, 25, 1, 2, 30], 40) == [10, 15, 20, 20, 20, 20, 30]
}

test "a trade has to be dated after both of the next two, and not just level with one" {
  expect drawn_days([0, 5, 2, 5], 40) == [0, 5, 5, 5]
  expect drawn_days([0, 30, 2], 40) == [0, 30, 30]
}

test "there's no chart without a point" { expect lay_out([], :winter, day(0)) is none }

type Day = Int where 0 <= it <= 400

test "all is drawn inside the frame and from left to right, whatever the clocks said" (
  drawn: List<(Day, Ratio, Ratio)>,
  span: Span,
  today: Day,
) {
  points = drawn.map(it => Point { at: day(it.0), rate: it.1, is_estimate: false, traded: it.2 })
  chart = lay_out(points, span, day(today)) else return
  places = chart.direct + chart.dots.map(dot => dot.place)
  expect places.all(place => 0.0 <= place.x <= 100.0 and 0.0 <= place.y < 100.0)
  expect chart.direct.all(place => 0.0 < place.y)
  latest_rate = points.last()?.rate.value() else never
  expect chart.dots.all(dot => 0.0 < dot.place.y or dot.ratio.value() > 2.0 * latest_rate)
  for i in 1..chart.direct.size { expect chart.direct[i - 1].x <= chart.direct[i].x }
}

// Each of `drawn` is a trade's true day. Before it come any trades that a fast clock dated that
// many days after today.
test "a trade with a true date is drawn on it, whatever a fast clock said before" (
  drawn: List<(Day, List<Day>)>,
) {
  today = 401
  var points = [traded(0, 1, 1)].list()
  for (true_day, too_late) in drawn.sorted_by(it => it.0) {
    points.append(too_late.map(days => traded(today + 1 + days, 1, 1)))
    points.push(traded(true_day, 1, 1))
  }

  chart = lay_out(points, :winter, day(today)) else never
  expect (chart.start, chart.end) == (day(0), day(today))
  expect chart.dots.map(dot => dot.at) == points.map(point => point.at)
  for dot in chart.dots.filter(it => it.at <= day(today)) {
    expect dot.place.x == 100.0 * F64(dot.at.ms()) / F64(day(today).ms())
  }
}

// Each of `drawn` is a trade's true day. Before it may come one trade that a fast clock dated that
// many days after the two that follow.
test "a lone wrong date moves no other trade, whatever today's date is" (
  drawn: List<(Day, Day?)>,
  days_since: Day,
) {
  history = drawn.sorted_by(it => it.0)
  var dated = [0].list(), expected = [0].list()
  for i, (true_day, too_late) in history {
    if too_late is some(days) and history.get(i + 1) is some((later_day, none)) {
      dated.push(later_day + 1 + days)
      expected.push(true_day)
    }

    dated.push(true_day)
    expected.push(true_day)
  }

  expect drawn_days(dated, (expected.last() else never) + days_since) == expected
}

test "trades in order are drawn on their dates, even if the reader's clock is slow" (
  drawn: List<Day>,
  today: Day,
) {
  days = [0].list() + drawn.sorted() + [401]
  chart = lay_out(days.map(it => traded(it, 1, 1)), :winter, day(today)) else never
  expect chart.dots.map(dot => dot.place.x)
    == days.map(it => 100.0 * F64(day(it).ms()) / F64(day(401).ms()))
}

// ## Wild trades

fn top_of(chart: Chart) -> F64 { chart.ticks.last()?.value else never }

test "a trade sets the scale up to twice the highest rate, and is marked once it's off it" {
  // A trade at 8 is at twice the rate. With it the scale ends at 10, and without it at 5.
  (bars, top, is_marked) = each((Amount(8), 10.0, false), (Amount(9), 5.0, true))
  chart = lay_out([traded(0, 4, 4), traded(1, 4, bars)], :winter, day(2)) else never
  expect top_of(chart) == top and chart.dots.map(dot => dot.is_off_scale) == [false, is_marked]
}

test "a wild trade that fits on the scale is drawn like any other" {
  points = [traded(0, 4, 8), traded(1, 4, 9), traded(2, 4, 10), traded(3, 4, 11)]
  chart = lay_out(points, :winter, day(4)) else never
  expect dots_text(chart) == "0.0,20.0 25.0,10.0 50.0,0.0 75.0,0.0"
  expect chart.dots.map(dot => dot.is_off_scale) == [false, false, false, true]
}

test "only the rates in the span shown say which trades are wild" {
  points = [traded(0, 30, 30), traded(1, 3, 3), traded(25, 3, 30)]
  expect (lay_out(points, :winter, day(30)) else never).figures().is_empty()
  expect (lay_out(points, :week, day(30)) else never).figures().map(it => it.text) == ["30"]
}

test "the figures of wild trades that are close together go on different lines" {
  points = [traded(0, 3, 3), traded(1, 3, 30), traded(1, 3, 45), traded(9, 3, 60)]
  expect (lay_out(points, :winter, day(10)) else never).figures().map(it => it.row) == [1, 2, 0]
}

test "no trade squeezes the line into the bottom third, and none is drawn at a wrong height" (
  drawn: List<(Ratio, Ratio)>,
) {
  points = drawn.map(it => Point { at: day(0), rate: it.0, is_estimate: false, traded: it.1 })
  chart = lay_out(points, :winter, day(1)) else return
  expect chart.direct.any(place => place.y < 67.0)
  expect chart.dots.map(dot => dot.ratio) == drawn.map(it => it.1)
  for dot in chart.dots {
    height = 100.0 * dot.ratio.value() / top_of(chart)
    if dot.is_off_scale {
      expect height > 100.0 and dot.place.y == 0.0
      expect drawn.all(it => dot.ratio.get * it.0.give > 2 * it.0.get * dot.ratio.give)
    } else {
      expect (dot.place.y - (100.0 - height)).abs() < 1e-6
    }
  }
}
