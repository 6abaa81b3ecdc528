// Forecasts the project with more people, to show how many it needs.
import extra/data_table

import ../console
import ../sim/forecast { odds_text, rehearsal_count }
import ../sim/staffing { doubtful_readers, fewest_needed }
import ../sim/volunteer { Newcomers }
import ../what_if
import ./forecast_row { Row, row_of }
import ./joining { take_on }

pub view PeopleNeeded() {
  live forecasts = what_if.newcomers.forecasts
  live best = fewest_needed(@forecasts, console.figures)
  live rows = what_if.possible_newcomers.map(it => row_of(it, newcomers_text(it), @forecasts))

  if not @rows.is_empty() {
    <section class="people-needed" aria-labelledby="people-title">
      <h3 id="people-title">"How many people do we need?"</h3>
      <p class="muted">"Each row is rehearsed from today, under today's checking."</p>
      <div aria-busy={what_if.newcomers.is_busy}>
        <NewcomerTable rows={@rows} marked={@best}/>
      </div>
      <p class="shortfall" role="status">
        if what_if.newcomers.is_complete and @best is none {
          {shortfall(doubtful_readers(console.session.project))}
        }
      </p>
    </section>
  }
}

view NewcomerTable(rows: List<Row<Newcomers>>, marked: Newcomers?) {
  live columns = [
    data_table.column("name", "Newcomers"),
    data_table.column("day", "Finish"),
    data_table.column("finished", "Odds"),
    data_table.column("error_percent", "Wrong"),
    data_table.actions_column("Take on", width: 100),
  ]
  live table = data_table.table(rows, row => row.name, @columns)

  <data_table.Table table={@table} label="Newcomers">
    view cell(row, field) {
      match field {
        "name" => <span>
          <span class="newcomers">{row.name}</span>
          if row.choice == marked {
            " " <span class="badge success">"Fewest that meet both goals"</span>
          }
        </span>
        "day" => <span class="finish">{row.finish_text()}</span>
        "finished" => if row.finished is some(finished) {
          <span class="chances" class.warning={finished < rehearsal_count}>
            {odds_text(finished)}
          </span>
        }
        "error_percent" => <span class="rate">{row.rate_text()}</span>
        else => if row.choice.count() > 0 {
          <button class="small" aria-label="Take on {row.name}" on.click={take_on(row.choice)}>
            "Take on"
          </button>
        }
      }
    }
  </data_table.Table>
}

fn newcomers_text(newcomers: Newcomers) -> Text {
  var parts = List<Text>()
  if newcomers.readers > 0 { parts.push(newcomers.readers.with_noun("reader")) }
  if newcomers.experts > 0 { parts.push(newcomers.experts.with_noun("expert")) }
  if parts.is_empty() { "Nobody new" } else { parts.join(" and ") }
}

fn shortfall(doubtful: [Text]) -> Text {
  verdict = "None of these meets both goals with every rehearsal finishing."
  last = doubtful.last() else return verdict
  others = doubtful[..doubtful.size - 1].join(", ")
  if others.is_empty() {
    return "{verdict} {last} is doubtful, and a recall might help."
  }

  "{verdict} {others} and {last} are doubtful, and recalling them might help."
}
