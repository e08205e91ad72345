// Lays out a chart of how a rate has moved. Places are in percent, from the top left corner.
import ../../share/quote { Point }
import ../../share/ratio { Ratio }

pub table Span | label: Str   | length: Duration? {
  week         | "Week"       | 168h
  month        | "Month"      | 720h
  season       | "3 months"   | 2_160h
  winter       | "All winter" | none
}

pub data Place { x: F64, y: F64 }

// One that's off the scale is placed on the top edge.
pub data Dot { place: Place, at: Moment, ratio: Ratio, is_off_scale: Bool }

pub data Tick { y: F64, value: F64 }

// `estimated` and `direct` are the two parts of one line. A pair never goes back to an estimate.
pub data Chart {
  start: Moment,
  end: Moment,
  ticks: List<Tick>,
  estimated: List<Place>,
  direct: List<Place>,
  dots: List<Dot>,
}

// A stretch of time over which the rate didn't change.
data Stretch { from: Moment, to: Moment, point: Point }

// Returns none if there are no points.
pub fn lay_out(points: [Point], span: Span, now: Moment) -> Chart? {
  all = stretches(points, now)
  (first, end) = ((try all.first()).from, (try all.last()).to)
  start = min(if span.length is some(length) { max(first, end - length) } else { first }, end - 1m)
  shown = all.filter(stretch => stretch.to >= start)
  trades = shown.filter(stretch => stretch.from >= start and stretch.point.traded is not none)

  // A wild trade would flatten the line, so it doesn't set the scale.
  highest_rate = try shown.map(it => it.point.rate.value()).max()
  tame = trades.filter_map(it => it.point.traded?.value()).filter(it => it <= 2.0 * highest_rate)
  values = tick_values(max(highest_rate, tame.max() else 0.0))
  frame = Frame { start, end, top: try values.last() }
  Chart {
    start,
    end,
    ticks: values.map(value => Tick { y: frame.place(start, value).y, value }),
    estimated: frame.line(shown.filter(it => it.point.is_estimate)),
    direct: frame.line(shown.filter(it => not it.point.is_estimate)),
    dots: trades.filter_map(it => it.point.traded.map(ratio => {
      place = frame.place(it.from, min(ratio.value(), frame.top))
      Dot { place, at: it.point.at, ratio, is_off_scale: frame.is_below(ratio.value()) }
    })),
  }
}

// The points are in the order that trades were agreed. If a clock has been set back, a point is
// drawn at the time of the one before, so that the line doesn't double back.
fn stretches(points: [Point], now: Moment) -> List<Stretch> {
  times = likely_times(points, now)
  var all = List<Stretch>(), from = times.first() else now
  for i, point in points {
    to = max(from, times.get(i + 1) else now)
    all.push(Stretch { from, to, point })
    from = to
  }

  all
}

// A point came from a fast clock if it's dated after both now and the next one, or after both of
// the next two, so it's given the next one's time. `now` alone isn't enough to tell, since the
// reader's own clock may be slow. The next two count by their saved dates, or else two points from
// a slow clock would drag every earlier one back with them.
fn likely_times(points: [Point], now: Moment) -> List<Moment> {
  var times = points.map(point => point.at)
  for i in reverse 1..times.size {
    at = points[i - 1].at
    is_after_next_two = points.get(i + 1) is some(second) and at > max(points[i].at, second.at)
    if at > max(now, times[i]) or is_after_next_two { times[i - 1] = times[i] }
  }

  times
}

// Round numbers, from 0 to just above `highest`.
fn tick_values(highest: F64) -> List<F64> {
  power = F64(10).pow((highest / 5.0).log10().floor())
  step =
    [1.0, 2.0, 5.0].map(it => it * power).first_where(it => it * 5.0 > highest) else (10.0 * power)
  count = (highest / step + 1e-9).to_int_clamped(0, 5) + 2
  List.filled_by(count, i => F64(i) * step)
}

data Frame { start: Moment, end: Moment, top: F64 }

fn Frame.place(self, at: Moment, value: F64) -> Place {
  Place {
    x: 100.0 * F64((max(at, @start) - @start).ms()) / F64((@end - @start).ms()),
    y: 100.0 - 100.0 * (value / @top),
  }
}

// The top is a round number, which a float may fall just short of.
fn Frame.is_below(self, value: F64) -> Bool { value / @top > 1.0 + 1e-9 }

fn Frame.line(self, shown: [Stretch]) -> List<Place> {
  shown.flat_map(it => [
    @place(it.from, it.point.rate.value()),
    @place(it.to, it.point.rate.value()),
  ])
}

// What a trade that's off the scale went for. In `row` 0 it's level with its mark, and otherwise
// that many lines under it.
pub data Figure { x: F64, row: Int, text: Text }

// Marks that are nearer than this may have no room for a figure between them on a phone.
const figure_room = 40.0

// Where marks are crowded, their figures take turns in the three lines under them.
pub fn Chart.figures(self) -> List<Figure> {
  marks = @dots.filter(dot => dot.is_off_scale)
  var figures = List<Figure>()
  for i, mark in marks {
    x = mark.place.x
    row = if figures.last() is some(last) and x - last.x < figure_room {
      last.row % 3 + 1
    } else if marks.get(i + 1) is some(next) and next.place.x - x < figure_room {
      1
    } else {
      0
    }

    figures.push(Figure { x, row, text: mark.ratio.figure() })
  }

  figures
}

// As an SVG polyline takes them.
pub fn points_text(places: [Place]) -> Text {
  places.map(place => "{place.x.to_fixed(1)},{place.y.to_fixed(1)}").join(" ")
}
