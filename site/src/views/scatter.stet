// Plots each plan's finish date against its error rate. The goal is the corner at the bottom left.
import ../sim/calendar { date_of, day_text, month_of }
import ../sim/figures { Figures }
import ./percent { percent_text }

pub data Dot {
  key letter: Text,
  day: Int,
  error_percent: F64,
  is_current: Bool,
  odds: Text? = none,
}

fn Dot.tip(self) -> Text {
  figures = "{@letter}: {day_text(@day)}, {percent_text(@error_percent)} wrong"
  if @odds is some(odds) { "{figures} ({odds})" } else { figures }
}

data Axes { first_day: Int, last_day: Int, top: F64 }

// The goal is always in the picture, and there's a margin round the dots.
fn axes_for(dots: [Dot], figures: Figures) -> Axes {
  goal_day = figures.deadline_day()
  var first = goal_day - 30, last = goal_day, top = figures.goal_percent() + 1.0
  for dot in dots {
    first = min(first, dot.day)
    last = max(last, dot.day)
    top = max(top, dot.error_percent)
  }

  Axes { first_day: first - 10, last_day: last + 10, top: (top + 0.3).ceil() }
}

fn Axes.across(self, day: Int) -> F64 {
  100.0 * F64(day - @first_day) / F64(@last_day - @first_day)
}

fn Axes.up(self, percent: F64) -> F64 { 100.0 * percent / @top }

// Four dates, spread evenly so that they have room however long the axis is.
fn Axes.dated_days(self) -> List<Int> {
  [1, 3, 5, 7].map(eighths => @first_day + (@last_day - @first_day) * eighths / 8)
}

// A place in the plot, in percent from its bottom left corner.
data Spot { x: F64, y: F64 }

// The room that a letter needs in the smallest plot that scatter.css allows.
const letter_width = 11.5
const letter_height = 9.0

fn Spot.is_clear_of(self, other: Spot) -> Bool {
  (@x - other.x).abs() > letter_width - 0.01 or (@y - other.y).abs() > letter_height - 0.01
}

fn Spot.has_room_for_a_letter(self) -> Bool {
  letter_width <= 2.0 * @x <= 200.0 - letter_width
    and letter_height <= 2.0 * @y <= 200.0 - letter_height
}

// Each letter goes on its own point, or else on the nearest free place in a grid round that. The
// plot has at least sixty such places, and a letter is in the way of at most four.
fn place_letters(points: [Spot]) -> List<Spot> {
  steps = List
    .filled_by(19 * 19, at => (at / 19 - 9, at % 19 - 9))
    .sorted_by(((across, up)) => (across * across + up * up, up.abs()))
  var placed = List<Spot>()
  for point in points {
    grid = steps.map(((across, up)) => Spot {
      x: point.x + F64(across) * letter_width,
      y: point.y + F64(up) * letter_height,
    })

    free = grid.first_where(spot => {
      spot.has_room_for_a_letter() and placed.all(other => spot.is_clear_of(other))
    })

    placed.push(free else panic("there are more places than the plans can block"))
  }

  placed
}

// A goal that's lower than this leaves no room for the label of 0%.
const level_height = 7.0

pub view Scatter(dots: [Dot], figures: Figures) {
  live axes = axes_for(dots, figures)
  live deadline = @axes.across(figures.deadline_day())
  live goal_height = @axes.up(figures.goal_percent())
  live points = dots.map(dot => Spot { x: @axes.across(dot.day), y: @axes.up(dot.error_percent) })
  live letters = place_letters(@points)
  live spans_years = date_of(@axes.last_day).year != date_of(0).year

  <div class="scatter" role="img" aria-label="Each plan's finish date and error rate">
    <div class="legend">
      <span class="axis-name">"↑ More errors"</span>
      <span class="goal-key">"The goal"</span>
    </div>
    <div class="plot">
      <div class="target" style.width="{@deadline}%" style.height="{@goal_height}%"></div>
      <span class="deadline" style.left="{@deadline}%" style.translate="{-@deadline}%">
        {figures.deadline_label()}
      </span>
      <span class="level" style.bottom="100%">"{@axes.top.to_fixed(0)}%"</span>
      <span class="level" style.bottom="{@goal_height}%">"{figures.goal_text()}%"</span>
      if @goal_height >= level_height { <span class="level" style.bottom="0%">"0%"</span> }
      for day in @axes.dated_days() {
        <span class="date" style.left="{@axes.across(day)}%">
          "{date_of(day).day} {month_of(day).first_bytes(3)}"
          if @spans_years { <small>" {date_of(day).year}"</small> }
        </span>
      }
      <svg viewBox="0 0 100 100" preserveAspectRatio="none">
        <line class="due" x1={@deadline} x2={@deadline} y1="0" y2={100.0 - @goal_height}/>
        for at, point in @points key at {
          letter = @letters[at]
          if letter == point { continue }
          <line
            class="leader"
            x1={point.x}
            y1={100.0 - point.y}
            x2={letter.x}
            y2={100.0 - letter.y}
          />
          <line class="point" x1={point.x} y1={100.0 - point.y} x2={point.x} y2={100.0 - point.y}/>
        }
      </svg>
      for at, dot in dots {
        <b
          class="dot"
          class.is-current={dot.is_current}
          style.left="{@letters[at].x}%"
          style.bottom="{@letters[at].y}%"
          data-tip={dot.tip()}
        >
          {dot.letter}
        </b>
      }
    </div>
    <p class="aside">
      if @letters != @points { "A letter that had no room has a line to where it belongs." }
    </p>
  </div>
}
