// Draws a pair's chart. The lines stretch with the window, so the dots and the labels are laid over
// them as HTML, which keeps its shape.
import locale
import ../../src/rates { Story }
import ./chart { Chart, Dot, Figure, Span, points_text }

pub view RateChart(story: Story, span: Span) {
  var opened_at = Clock.now()
  live laid_out = chart.lay_out(story.points, span, @opened_at)

  drawn = @laid_out else return

  <figure class="chart">
    <figcaption class="muted">
      "{story.to.units()} of {story.to.name()} for {story.from.amount(1)}"
    </figcaption>
    <div class="plot">
      for i, tick in drawn.ticks key i {
        <div class="tick" style.top="{tick.y}%"><span>{tick_label(tick.value)}</span></div>
      }
      <svg viewBox="0 0 100 100" preserveAspectRatio="none" aria-hidden="true">
        <polyline class="estimated" points={points_text(drawn.estimated)}/>
        <polyline class="direct" points={points_text(drawn.direct)}/>
      </svg>
      for i, figure in drawn.figures() key i { <TradeFigure figure={figure}/> }
      for i, dot in drawn.dots key i { <TradeDot story={story} dot={dot}/> }
    </div>
    <div class="dates muted">
      for thirds in 0..=3 { <span>{date_label(drawn, thirds)}</span> }
    </div>
    <ul class="legend">
      if not drawn.direct.is_empty() { <li><i class="key-direct"></i>"Going rate"</li> }
      if not drawn.estimated.is_empty() { <li><i class="key-estimated"></i>"Estimate"</li> }
      if drawn.dots.any(dot => not dot.is_off_scale) { <li><i class="key-trade"></i>"Trade"</li> }
      if drawn.dots.any(dot => dot.is_off_scale) {
        <li><i class="key-trade off-scale"></i>"Trade off the scale"</li>
      }
    </ul>
  </figure>
}

view TradeDot(story: Story, dot: Dot) {
  live amounts = "{story.from.amount(dot.ratio.give)} for {story.to.amount(dot.ratio.get)}"
  live day = locale.moment_date(dot.at, :month_and_day)
  live label = "{@amounts}, on {@day}{if dot.is_off_scale { ", off the scale" } else { "" }}"

  <span
    class="dot"
    class.off-scale={dot.is_off_scale}
    role="img"
    tabindex="0"
    aria-label={@label}
    data-tip={@label}
    style.left="{dot.place.x.round_to(1)}%"
    style.top="{dot.place.y.round_to(1)}%"
  ></span>
}

// A screen reader gets the amounts from the trade's mark.
view TradeFigure(figure: Figure) {
  <span
    class="figure"
    class.on-left={figure.x > 50.0}
    class.under={figure.row > 0}
    aria-hidden="true"
    style.left="{figure.x.round_to(1)}%"
    style.top="{figure.row}lh"
  >
    {figure.text}
  </span>
}

fn tick_label(value: F64) -> Text { locale.number(value, max_decimals: 7) }

// A chart of a day or two needs the times as well.
fn date_label(drawn: Chart, thirds: Int) -> Text {
  at = drawn.start + (drawn.end - drawn.start) * thirds / 3
  day = locale.moment_date(at, :month_and_day)
  if drawn.end - drawn.start < 72h { "{day}, {locale.moment_time(at)}" } else { day }
}
