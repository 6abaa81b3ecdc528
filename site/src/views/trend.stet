// A small chart of one figure over the days, with a dashed line on to where it's forecast to end.
import ../sim/calendar { date_of, month_of }
import ../sim/figures { Figures }
import ../sim/forecast { Finish }

// `values` has one for each day so far, or none for a day on which the figure had no meaning.
pub data Trend {
  values: List<F64?>,
  top: F64,
  top_label: Text,
  finish: Finish?,
  final_value: F64,
  figures: Figures = Figures {},
  goal: F64? = none,
  recall_days: List<Int> = [],
}

// The deadline is always in the picture, and so is the latest date that's forecast.
fn Trend.horizon(self) -> Int {
  max(max(@figures.deadline_day(), @values.size), @finish?.latest else 0) * 21 / 20
}

// Both axes run from 0 to 100, so that a position is also a percentage for the labels.
fn Trend.x(self, day: Int) -> F64 { 100.0 * F64(day) / F64(@horizon()) }

fn Trend.y(self, value: F64) -> F64 { 100.0 - 100.0 * value / @top }

fn Trend.point(self, day: Int, value: F64) -> Text {
  "{@x(day).to_fixed(1)},{@y(value).to_fixed(1)}"
}

fn Trend.past(self) -> Text {
  var points = List<Text>()
  for day, value in @values {
    if value is some(known) { points.push(@point(day, known)) }
  }

  points.join(" ")
}

// A line from today through each of these finishing days. It's level if today has no point yet.
fn Trend.future(self, days: [Int]) -> Text {
  today = @values.size - 1
  ends = days.map(day => @point(max(day, today), @final_value))
  "{@point(today, @values[today] else @final_value)} {ends.join(" ")}"
}

// The days on which months begin, thinned out to about six.
fn month_starts(horizon: Int) -> List<Int> {
  starts = List.filled_by(horizon * 19 / 20, day => day).filter(day => date_of(day).day == 1)
  starts.chunks(starts.size.ceil_div(6)).list().map(run => run[0])
}

// An axis that goes past the first year is labeled with the start of each year, and with as many
// months between as have room in the narrowest chart.
fn labeled_days(horizon: Int) -> List<Int> {
  if not spans_years(horizon) { return month_starts(horizon) }
  months_apart = if horizon <= 400 { 4 } else if horizon <= 660 { 6 } else { 12 }
  List.filled_by(horizon + 1, day => day).filter(day => {
    date = date_of(day)
    begins_a_year(day)
      or (date.day == 1 and (date.month - 1) % months_apart == 0 and day < horizon * 19 / 20)
  })
}

fn spans_years(horizon: Int) -> Bool { date_of(horizon).year > date_of(0).year }

fn begins_a_year(day: Int) -> Bool { day == 0 or date_of(day).year > date_of(day - 1).year }

pub view TrendChart(trend: Trend, label: Str) {
  live today = trend.values.size - 1
  live deadline = trend.x(trend.figures.deadline_day())

  <div class="chart" role="img" aria-label={label}>
    <svg viewBox="0 0 100 100" preserveAspectRatio="none">
      <line class="grid" x1="0" x2="100" y1="0" y2="0"/>
      <line class="axis" x1="0" x2="100" y1="100" y2="100"/>
      if trend.goal is some(goal) {
        <line class="goal" x1="0" x2="100" y1={trend.y(goal)} y2={trend.y(goal)}/>
      } else {
        <line class="goal" x1={@deadline} x2={@deadline} y1="0" y2="100"/>
      }
      for i, day in trend.recall_days key i {
        <line class="recall" x1={trend.x(day)} x2={trend.x(day)} y1="0" y2="100"/>
      }
      if trend.finish is some(finish) {
        <polygon class="spread" points={trend.future([finish.earliest, finish.latest])}/>
        <polyline class="future" points={trend.future([finish.likeliest])}/>
      }
      <polyline class="past" points={trend.past()}/>
    </svg>
    <span class="top">{trend.top_label}</span>
    if trend.goal is some(goal) {
      // A low goal's name goes above its line, clear of the dates.
      <span
        class="goal-name level"
        class.is-low={trend.y(goal) > 80.0}
        style.top="{trend.y(goal)}%"
      >
        "Goal"
      </span>
    } else {
      // An early deadline's name is kept clear of the label in the corner.
      <span class="goal-name date" style.left="max({@deadline}%, 5.5rem)">
        {trend.figures.deadline_label()}
      </span>
    }
    if trend.values[@today] is some(now) {
      <span class="now" style.left="{trend.x(@today)}%" style.top="{trend.y(now)}%"></span>
    }
    for day in labeled_days(trend.horizon()) {
      if spans_years(trend.horizon()) and begins_a_year(day) {
        // A year that begins at the very end is kept within the gauge.
        <span class="year" style.left="min({trend.x(day)}%, 100% - 1rem)">
          "{date_of(day).year}"
        </span>
      } else {
        <span class="month" style.left="{trend.x(day)}%">{month_of(day).first_bytes(3)}</span>
      }
    }
  </div>
}
