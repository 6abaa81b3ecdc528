// Forecasts each plan from today, to show where the experts are best spent.
import extra/data_table

import ../console
import ../sim/plan { Plan }
import ../what_if
import ./forecast_row { Row, row_of }
import ./people_needed { PeopleNeeded }
import ./scatter { Dot, Scatter }

pub view Plans() {
  live rows = Plan.all.map(plan => row_of(plan, plan.letter, what_if.plans.forecasts))
  live dots = @rows.filter_map(row => Dot {
    letter: row.name,
    day: try row.day,
    error_percent: try row.error_percent,
    odds: row.warning,
    is_current: is_in_use(row.choice),
  })

  <p class="muted lead">
    "Where are the experts best spent? Each plan is rehearsed from today, with the volunteers that you have now. "
    if console.is_running { <strong>"Pause the clock to compare them."</strong> }
  </p>
  <div class="plans" aria-busy={what_if.plans.is_busy}>
    <Scatter dots={@dots} figures={console.figures}/>
    <PlanTable rows={@rows}/>
  </div>
  <PeopleNeeded/>
}

fn is_in_use(plan: Plan) -> Bool {
  policy = console.session.project.policy
  plan.applied_to(policy) == policy
}

fn adopt(plan: Plan) {
  console.decide(:set_policy(plan.applied_to(console.session.project.policy)))
}

view PlanTable(rows: List<Row<Plan>>) {
  live columns = [
    data_table.column("name", "The experts"),
    data_table.column("day", "Finish"),
    data_table.column("error_percent", "Wrong"),
    data_table.actions_column("Adopt", width: 90),
  ]
  live table = data_table.table(rows, row => row.name, @columns)

  <data_table.Table table={@table} label="Plans">
    view cell(row, field) {
      match field {
        "name" => <span><b class="letter">{row.name}</b>{row.choice.title}</span>
        "day" => <span>
          <span class="day">{row.finish_text()}</span>
          if row.warning is some(odds) { <small class="warning odds">{odds}</small> }
        </span>
        "error_percent" => <span class="wrong">{row.rate_text()}</span>
        else => if is_in_use(row.choice) {
          <span class="badge success">"In use"</span>
        } else {
          <button class="small" aria-label="Adopt plan {row.name}" on.click={adopt(row.choice)}>
            "Adopt"
          </button>
        }
      }
    }
  </data_table.Table>
}
