// Plots each plan's finish date against its error rate. The goal is the corner at the bottom left.
import ../sim/calendar { day_text }
import ../sim/figures { Figures }
import ./gauges { percent_text }

pub data Dot {
  key letter: Text,
  day: Int,
  error_percent: F64,
  is_current: Bool,
  odds: Text? = none,
}

fn Dot.tip(self) -> Text {
  figures = "{@letter}: {day_text(@day)}, {percent_text(@error_percent)} wrong"
  if @odds is some(odds) { "{figures} ({odds})" } else { figures }
}

data Axes { first_day: Int, last_day: Int, top: F64 }

// The goal is always in the picture, and there's a margin round the dots.
fn axes_for(dots: [Dot], figures: Figures) -> Axes {
  goal_day = figures.deadline_day()
  var first = goal_day - 30, last = goal_day, top = figures.goal_percent() + 1.0
  for dot in dots {
    first = min(first, dot.day)
    last = max(last, dot.day)
    top = max(top, dot.error_percent)
  }

  Axes { first_day: first - 10, last_day: last + 10, top: (top + 0.3).ceil() }
}

fn Axes.across(self, day: Int) -> F64 {
  100.0 * F64(day - @first_day) / F64(@last_day - @first_day)
}

fn Axes.up(self, percent: F64) -> F64 { 100.0 * percent / @top }

pub view Scatter(dots: [Dot], figures: Figures) {
  live axes = axes_for(dots, figures)
  live goal_height = @axes.up(figures.goal_percent())

  <div class="plot" role="img" aria-label="Each plan's finish date and error rate">
    <div
      class="target"
      style.width="{@axes.across(figures.deadline_day())}%"
      style.height="{@goal_height}%"
    >
      "The goal"
    </div>
    <span class="level" style.bottom="100%">"{@axes.top.to_fixed(0)}%"</span>
    <span class="level" style.bottom="{@goal_height}%">"{figures.goal_text()}%"</span>
    <span class="level" style.bottom="0%">"0%"</span>
    <span class="axis-name">"↑ More errors"</span>
    <span class="date" style.left="{@axes.across(figures.deadline_day())}%">
      {figures.deadline_label()}
    </span>
    <span class="date first">"← Sooner"</span>
    for dot in dots {
      <b
        class="dot"
        class.is-current={dot.is_current}
        style.left="{@axes.across(dot.day)}%"
        style.bottom="{@axes.up(dot.error_percent)}%"
        data-tip={dot.tip()}
      >
        {dot.letter}
      </b>
    }
  </div>
}

test "a dot is placed by its date and its error rate" {
  axes = axes_for(
    [
      Dot { letter: "A", day: 110, error_percent: 7.5, is_current: false },
      Dot { letter: "B", day: 190, error_percent: 2.0, is_current: false },
    ],
    Figures {},
  )

  expect (axes.across(110), axes.across(190), axes.up(2.0)) == (10.0, 90.0, 25.0)
  expect axes_for([], Figures {}) == Axes { first_day: 104, last_day: 154, top: 4.0 }
}
