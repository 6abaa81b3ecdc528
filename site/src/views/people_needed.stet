// Forecasts the project with more people, to show how many it needs.
import fields
import extra/data_table

import ../console
import ../outlook { Rehearsed }
import ../sim/calendar { day_text }
import ../sim/forecast { Forecast, rehearsal_count }
import ../sim/staffing { Prospect, choices_for, doubtful_readers, fewest_needed }
import ../sim/volunteer { Newcomers }
import ./joining { take_on }
import ./percent { percent_text }

data Row {
  newcomers: Newcomers,
  title: Text,
  day: Int?,
  finished: Int?,
  error_percent: F64?,
  is_marked: Bool,
}

Row is fields.Fields

fn row_of(newcomers: Newcomers, forecast: Forecast?, is_marked: Bool) -> Row {
  finish = forecast?.finish
  Row {
    newcomers,
    title: newcomers_text(newcomers),
    day: finish?.likeliest,
    finished: forecast?.finished,
    error_percent: finish?.error_percent,
    is_marked,
  }
}

// This is outside the view, so that it outlasts a look at another screen.
var rehearsed = Rehearsed()

pub view PeopleNeeded() {
  live choices = choices_for(console.session.project)
  live basis = outlook.basis_under(console.session.project.policy)
  live forecasts = if console.is_running { [] } else { @rehearsed.on(@basis) }
  live prospects = List.filled_by(@forecasts.size, at => Prospect {
    newcomers: @choices[at],
    forecast: @forecasts[at],
  })

  task rehearse_each {
    run while not console.is_running
    restart on @basis

    for newcomers in @choices[@forecasts.size..].list() {
      var project = copy console.session.project
      project.take_on(newcomers)
      forecast = await outlook.work_out(project)
      @rehearsed.add(@basis, forecast)
    }
  }

  live best = fewest_needed(@prospects, console.figures)?.newcomers
  live is_complete = @prospects.size == @choices.size
  live rows = @choices.map(
    newcomers => row_of(
      newcomers,
      @prospects.first_where(it => it.newcomers == newcomers)?.forecast,
      newcomers == @best,
    )
  )

  if not @choices.is_empty() {
    <section class="people-needed" aria-labelledby="people-title">
      <h3 id="people-title">"How many people do we need?"</h3>
      <p class="muted">"Each row is rehearsed from today, under today's checking."</p>
      <div aria-busy={not console.is_running and not @is_complete}>
        <NewcomerTable rows={@rows}/>
      </div>
      <p class="shortfall" role="status">
        if @is_complete and @best is none { {shortfall(doubtful_readers(console.session.project))} }
      </p>
    </section>
  }
}

view NewcomerTable(rows: List<Row>) {
  live columns = [
    data_table.column("title", "Newcomers"),
    data_table.column("day", "Finish"),
    data_table.column("finished", "Odds"),
    data_table.column("error_percent", "Wrong"),
    data_table.actions_column("Take on", width: 100),
  ]
  live table = data_table.table(rows, row => row.title, @columns)

  <data_table.Table table={@table} label="Newcomers">
    view cell(row, field) {
      match field {
        "title" => <span>
          <span class="newcomers">{row.title}</span>
          if row.is_marked {
            " " <span class="badge success">"Fewest that meet both goals"</span>
          }
        </span>
        "day" => <span class="finish">
          {
            row.day.map(day => day_text(day))
              else if row.finished is none { "…" } else { "None in sight" }
          }
        </span>
        "finished" => if row.finished is some(finished) {
          <span class="chances" class.warning={finished < rehearsal_count}>
            "{finished} of {rehearsal_count} rehearsals finish"
          </span>
        }
        "error_percent" => <span class="rate">
          {row.error_percent.map(it => percent_text(it)) else "–"}
        </span>
        else => if row.newcomers.count() > 0 {
          <button class="small" aria-label="Take on {row.title}" on.click={take_on(row.newcomers)}>
            "Take on"
          </button>
        }
      }
    }
  </data_table.Table>
}

fn newcomers_text(newcomers: Newcomers) -> Text {
  var parts = List<Text>()
  if newcomers.readers > 0 { parts.push(newcomers.readers.with_noun("reader")) }
  if newcomers.experts > 0 { parts.push(newcomers.experts.with_noun("expert")) }
  if parts.is_empty() { "Nobody new" } else { parts.join(" and ") }
}

fn shortfall(doubtful: [Text]) -> Text {
  verdict = "None of these meets both goals with every rehearsal finishing."
  last = doubtful.last() else return verdict
  others = doubtful[..doubtful.size - 1].join(", ")
  if others.is_empty() {
    return "{verdict} {last} is doubtful, and a recall might help."
  }

  "{verdict} {others} and {last} are doubtful, and recalling them might help."
}
