// The two figures that the coordinator is steering by.
import ../console
import ../outlook
import ../sim/calendar { day_text, goal_day, goal_error_percent }
import ../sim/forecast { Finish }
import ../sim/parish { entry_count }

pub view Gauges() {
  live finish = if outlook.latest?.forecast is some(:finishes(found)) { some(found) } else { none }

  <div class="gauges">
    <FinishGauge finish={@finish}/>
    <ErrorGauge finish={@finish}/>
  </div>
}

view FinishGauge(finish: Finish?) {
  <section class="panel gauge" id="finish" aria-labelledby="finish-title">
    <div class="reading">
      <h2 class="eyebrow" id="finish-title">"Finish date"</h2>
      <p class="figure" class.stale={outlook.is_behind}>
        if finish is some(found) {
          {day_text(found.likeliest)}
        } else if outlook.latest is none {
          "…"
        } else {
          "Not in sight"
        }
      </p>
      <p class="detail">"{console.session.now().published} of {entry_count} entries published"</p>
      if finish is some(found) {
        <p
          class="status"
          class.success={found.likeliest <= goal_day}
          class.warning={found.likeliest > goal_day}
        >
          {against_midsummer(found.likeliest)}
        </p>
      }
    </div>
  </section>
}

view ErrorGauge(finish: Finish?) {
  live now = console.session.now()

  <section class="panel gauge" id="errors" aria-labelledby="errors-title">
    <div class="reading">
      <h2 class="eyebrow" id="errors-title">"Hidden error rate"</h2>
      <p class="figure">
        if @now.error_percent() is some(rate) { {percent_text(rate)} } else { "–" }
      </p>
      <p class="detail">"{@now.wrong} of {@now.published} published are wrong"</p>
      if finish is some(found) {
        is_on_target = found.error_percent <= F64(goal_error_percent)
        <p
          class="status"
          class.success={is_on_target}
          class.warning={not is_on_target}
          class.stale={outlook.is_behind}
        >
          "{percent_text(found.error_percent)} at the finish, goal {goal_error_percent}%"
        </p>
      }
    </div>
  </section>
}

pub fn percent_text(percent: F64) -> Text { "{percent.to_fixed(1)}%" }

pub fn against_midsummer(day: Int) -> Text {
  if day == goal_day { return "On Midsummer Eve" }
  side = if day < goal_day { "before" } else { "after" }
  "{(day - goal_day).abs().with_noun("day", "days")} {side} Midsummer"
}

expect against_midsummer(143) == "1 day before Midsummer"
expect against_midsummer(144) == "On Midsummer Eve"
expect against_midsummer(150) == "6 days after Midsummer"
