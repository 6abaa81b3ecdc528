// The two figures that the coordinator is steering by.
import ../console
import ../outlook
import ../sim/calendar { day_text }
import ../sim/figures { Figures }
import ../sim/forecast { Finish }
import ../sim/session { Session }
import ../sim/truth
import ./percent { percent_text }
import ./trend { Trend, TrendChart }

pub view Gauges() {
  live finish = outlook.latest?.finish()
  live before = outlook.baseline?.finish()

  <div class="gauges">
    <FinishGauge finish={@finish} before={@before}/>
    <ErrorGauge finish={@finish} before={@before}/>
  </div>
}

view FinishGauge(finish: Finish?, before: Finish?) {
  live published = console.session.now().published
  live entry_count = console.session.project.entry_count()

  <section class="panel gauge" id="finish" aria-labelledby="finish-title">
    <div class="reading">
      <h2 class="eyebrow" id="finish-title">"Finish date"</h2>
      <p class="figure" class.stale={outlook.is_behind}>
        if finish is some(found) {
          {day_text(found.likeliest)}
        } else if outlook.latest is none {
          "…"
        } else {
          "Not in sight"
        }
      </p>
      if outlook.latest?.forecast.warning(console.outcome) is some(odds) {
        <p class="status warning odds" class.stale={outlook.is_behind}>{odds}</p>
      }
      <p class="detail">
        "{@published.with_commas()} of {@entry_count.with_commas()} entries published"
      </p>
      if finish is some(found) {
        is_on_time = console.figures.is_on_time(found.likeliest)
        <p class="status" class.success={is_on_time} class.warning={not is_on_time}>
          {against_deadline(found.likeliest, console.figures)}
        </p>
        if before is some(was) and date_shift(found.likeliest - was.likeliest) is some(shift) {
          <Shift text={shift} is_better={found.likeliest < was.likeliest}/>
        }
      }
    </div>
    <TrendChart
      trend={progress_trend(console.session, finish)}
      label="Entries published, day by day"
    />
  </section>
}

view ErrorGauge(finish: Finish?, before: Finish?) {
  live now = console.session.now()
  live lost = truth.lost_spelling_count(console.session.project)

  <section class="panel gauge" id="errors" aria-labelledby="errors-title">
    <div class="reading">
      <h2 class="eyebrow" id="errors-title">"Hidden error rate"</h2>
      <p class="figure">
        if @now.error_percent() is some(rate) { {percent_text(rate)} } else { "–" }
      </p>
      <p class="detail">"{@now.wrong} of {@now.published.with_commas()} published are wrong"</p>
      if @lost > 0 {
        <p class="muted lost">
          "{@lost.with_noun("more has", "more have")} lost the book's spelling"
        </p>
      }
      if finish is some(found) {
        is_on_target = console.figures.is_on_target(found.error_percent)
        <p
          class="status"
          class.success={is_on_target}
          class.warning={not is_on_target}
          class.stale={outlook.is_behind}
        >
          "{percent_text(found.error_percent)} at the finish, goal {console.figures.goal_text()}%"
        </p>
        if before is some(was)
            and error_shift(found.error_percent - was.error_percent) is some(shift) {
          <Shift text={shift} is_better={found.error_percent < was.error_percent}/>
        }
      }
    </div>
    <TrendChart
      trend={error_trend(console.session, finish)}
      label="The hidden error rate, day by day"
    />
  </section>
}

fn progress_trend(session: Session, finish: Finish?) -> Trend {
  entry_count = session.project.entry_count()
  Trend {
    values: session.history.map(day => some(F64(day.published))),
    top: F64(entry_count),
    top_label: entry_count.with_commas(),
    finish,
    final_value: F64(entry_count),
    figures: session.story.figures(),
    recall_days: session.recall_days(),
  }
}

// One mistake among the first few entries would dwarf the rest of the line, so it starts later.
// In the smallest books, it starts halfway.
const fewest_to_chart = 48

fn error_trend(session: Session, finish: Finish?) -> Trend {
  fewest = min(fewest_to_chart, session.project.entry_count() / 2)
  values =
    session.history.map(day => if day.published < fewest { none } else { day.error_percent() })

  final_value = finish?.error_percent else 0.0
  highest = max(values.filter_map(it => it).max() else 0.0, final_value)
  figures = session.story.figures()
  top = max(highest, figures.goal_percent() + 2.0).ceil()
  Trend {
    values,
    top,
    top_label: "{top.to_fixed(0)}%",
    finish,
    final_value,
    figures,
    goal: figures.goal_percent(),
    recall_days: session.recall_days(),
  }
}

view Shift(text: Str, is_better: Bool) {
  <p class="shift" class.is-better={is_better}>"Today's decisions: {text}"</p>
}

fn date_shift(days: Int) -> Text? {
  if days == 0 { return none }
  "{days.abs().with_noun("day", "days")} {if days < 0 { "sooner" } else { "later" }}"
}

fn error_shift(points: F64) -> Text? {
  if points.abs() < 0.05 { return none }
  "{points.abs().to_fixed(1)} points {if points < 0.0 { "better" } else { "worse" }}"
}

fn against_deadline(day: Int, figures: Figures) -> Text {
  late = day - figures.deadline_day()
  if late == 0 {
    return if figures.is_due_at_midsummer() { "On Midsummer Eve" } else { "On the deadline" }
  }

  side = if late < 0 { "before" } else { "after" }
  "{late.abs().with_noun("day", "days")} {side} {figures.deadline_name()}"
}

expect against_deadline(143, Figures {}) == "1 day before Midsummer"
expect against_deadline(144, Figures {}) == "On Midsummer Eve"
expect against_deadline(150, Figures {}) == "6 days after Midsummer"

expect date_shift(0) is none
  and date_shift(-1) == "1 day sooner"
  and date_shift(9) == "9 days later"

expect error_shift(0.04) is none and error_shift(-1.26) == "1.3 points better"
