// Forecasts each plan from today, to show where the experts are best spent.
import fields
import extra/data_table

import ../console
import ../outlook { Rehearsed }
import ../sim/calendar { day_text }
import ../sim/forecast { Forecast }
import ../sim/plan { Plan }
import ../sim/project { Outcome }
import ./people_needed { PeopleNeeded }
import ./percent { percent_text }
import ./scatter { Dot, Scatter }

data Row { plan: Plan, letter: Text, day: Int?, error_percent: F64?, odds: Text?, is_known: Bool }
Row is fields.Fields

fn row_of(plan: Plan, forecast: Forecast?, outcome: Outcome) -> Row {
  finish = forecast?.finish
  Row {
    plan,
    letter: plan.letter,
    day: finish?.likeliest,
    error_percent: finish?.error_percent,
    odds: forecast?.warning(outcome),
    is_known: forecast is not none,
  }
}

// This is outside the view, so that it outlasts a look at another screen.
var rehearsed = Rehearsed()

pub view Plans() {
  live policy = console.session.project.policy

  // Adopting a plan changes none of the plans' forecasts.
  live basis = outlook.basis_under(Plan.settle_all.applied_to(@policy))
  live forecasts = if console.is_running { [] } else { @rehearsed.on(@basis) }

  task rehearse_each {
    run while not console.is_running
    restart on @basis

    for plan in Plan.all[@forecasts.size..] {
      var project = copy console.session.project
      project.set_policy(plan.applied_to(project.policy))
      forecast = await outlook.work_out(project)
      @rehearsed.add(@basis, forecast)
    }
  }

  live rows = Plan.all.map(plan => row_of(plan, @forecasts.get(Int(plan)), console.outcome))
  live dots = @rows.filter_map(row => Dot {
    letter: row.letter,
    day: try row.day,
    error_percent: try row.error_percent,
    odds: row.odds,
    is_current: row.plan.applied_to(@policy) == @policy,
  })

  <p class="muted lead">
    "Where are the experts best spent? Each plan is rehearsed from today, with the volunteers that you have now. "
    if console.is_running { <strong>"Pause the clock to compare them."</strong> }
  </p>
  <div class="plans" aria-busy={not console.is_running and @forecasts.size < Plan.all.size}>
    <Scatter dots={@dots} figures={console.figures}/>
    <PlanTable rows={@rows}/>
  </div>
  <PeopleNeeded/>
}

view PlanTable(rows: List<Row>) {
  live policy = console.session.project.policy
  live columns = [
    data_table.column("letter", "The experts"),
    data_table.column("day", "Finish"),
    data_table.column("error_percent", "Wrong"),
    data_table.actions_column("Adopt", width: 90),
  ]
  live table = data_table.table(rows, row => row.letter, @columns)

  <data_table.Table table={@table} label="Plans">
    view cell(row, field) {
      unknown = if row.is_known { "None in sight" } else { "…" }
      match field {
        "letter" => <span><b class="letter">{row.letter}</b>{row.plan.title}</span>
        "day" => <span>
          <span class="day">{row.day.map(day => day_text(day)) else unknown}</span>
          if row.odds is some(odds) { <small class="warning odds">{odds}</small> }
        </span>
        "error_percent" => <span class="wrong">
          {row.error_percent.map(it => percent_text(it)) else "–"}
        </span>
        else => if row.plan.applied_to(@policy) == @policy {
          <span class="badge success">"In use"</span>
        } else {
          <button
            class="small"
            aria-label="Adopt plan {row.letter}"
            on.click={console.decide(:set_policy(row.plan.applied_to(@policy)))}
          >
            "Adopt"
          </button>
        }
      }
    }
  </data_table.Table>
}
