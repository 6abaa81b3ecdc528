// The volunteers, and the evidence on each.
import avatar { Avatar }
import fields
import extra/data_table

import ../console
import ../lens
import ../rules/entry { VolunteerId }
import ../sim/evidence { Tally }
import ../sim/project { Project, test_batch }
import ../sim/volunteer { Volunteer, most_experts, most_readers }
import ./joining { Joining }

type Standing = trusted | doubtful | recalled

data Row {
  id: VolunteerId,
  name: Text,
  standing: Standing,
  is_expert: Bool,
  activity: Text,
  readings: Int,
  rulings: Int?,
  pages_lost: Int,
  tests_missed: Int?,
  overruled: Int?,
  tests_waiting: Int,
  temperament: Text,
}

Row is fields.Fields

fn row_of(project: Project, volunteer: Volunteer) -> Row {
  id = volunteer.id
  rulings = project.index.entries.count(
    entry => entry.answers.any(it => it.author == id and it.kind == :ruling)
  )
  Row {
    id,
    name: volunteer.name,
    standing: standing_of(project, volunteer),
    is_expert: project.is_expert(id),
    activity: activity_of(project, id),
    readings: project.desks[id].lines_read,
    rulings: if project.is_expert(id) { rulings } else { none },
    pages_lost: project.desks[id].pages_lost,
    tests_missed: evidence.test_tally(project, id).miss_percent(),
    overruled: evidence.overruled_tally(project, id).miss_percent(),
    tests_waiting: project.desks[id].tests_waiting,
    temperament: volunteer.temperament.label,
  }
}

fn standing_of(project: Project, volunteer: Volunteer) -> Standing {
  if project.is_recalled(volunteer.id) { return :recalled }
  if evidence.casts_doubt_on(project, volunteer.id) { :doubtful } else { :trusted }
}

// The coordinator can't tell an abandoned page from a slow one, and only sees the silence.
fn activity_of(project: Project, id: VolunteerId) -> Text {
  sheet = project.desks[id].sheet else return "No page in hand"
  title = project.parish.pages[sheet.page].title()
  silent_days = project.day - sheet.last_touched
  if silent_days >= 5 { return "{title}, silent for {silent_days} days" }
  "{title}, {sheet.lines_done} of {sheet.entries.size} lines"
}

pub view Volunteers() {
  // The whole team is on one page, however large it is.
  var query = data_table.Query { page_size: most_readers + most_experts }

  live project = console.session.project
  live rows = @project.team.map(volunteer => row_of(@project, volunteer))
  live columns = [
    data_table.column("name", "Volunteer"),
    data_table.column("readings", "Read"),
    data_table.column("rulings", "Ruled"),
    data_table.column("pages_lost", "Dropped"),
    data_table.column("tests_missed", "Tests missed"),
    data_table.column("overruled", "Overruled"),
    data_table.actions_column("Actions", width: 200),
  ]
  live table =
    data_table.table(@rows, row => "{row.id}", @columns, query: @query, on.query: @query = value)

  <p class="muted lead">
    "Test entries are smudged lines whose answers are known, so even a sound reader misses about one "
    "in five. A reader is overruled when an entry is published with something other than what they read. "
    "Dropped counts the pages that had to be taken back."
  </p>
  <Joining/>
  <data_table.Table table={@table} label="Volunteers" class="in-pane roster">
    view cell(row, field) {
      match field {
        "name" => <Person row={row}/>
        "readings" | "rulings" | "pages_lost" => "{@table.cell_text(row, field)}"
        "tests_missed" => <Misses tally={evidence.test_tally(@project, row.id)} name="tests"/>
        "overruled" => <Misses tally={evidence.overruled_tally(@project, row.id)} name="overruled"/>
        else => <Actions row={row}/>
      }
    }
  </data_table.Table>
}

view Person(row: Row) {
  <div class="person" class.is-recalled={row.standing == :recalled}>
    <Avatar name={row.name}/>
    <div>
      <b>{row.name}</b>
      if row.is_expert and row.standing != :recalled { <span class="badge hue-1">"Expert"</span> }
      match row.standing {
        :trusted => {}
        :doubtful => <span class="badge danger">"Doubtful"</span>
        :recalled => <span class="badge">"Recalled"</span>
      }
      if lens.shows_truth { <i class="temperament">{row.temperament}</i> }
      <small>{row.activity}</small>
    </div>
  </div>
}

view Misses(tally: Tally, name: Literal) {
  if tally.miss_percent() is some(percent) {
    <span class="misses {name}">
      "{tally.missed} of {tally.total}"
      <span class="meter"><span style.width="{percent}%"></span></span>
    </span>
  } else {
    <span class="misses {name} muted">"None yet"</span>
  }
}

view Actions(row: Row) {
  <div class="actions">
    if row.standing != :recalled {
      <button
        class="small ghost plant"
        aria-label="Plant tests for {row.name}"
        disabled={row.tests_waiting >= test_batch or console.outcome != :under_way}
        on.click={console.decide(:plant_tests(row.id))}
      >
        if row.tests_waiting >= test_batch {
          "{row.tests_waiting} tests waiting"
        } else {
          "Plant {test_batch} tests"
        }
      </button>
      <button
        class="small recall-button"
        aria-label="Recall {row.name}"
        on.click={lens.open(:recall(row.id))}
      >
        "Recall…"
      </button>
      if not row.is_expert {
        <button
          class="small ghost promote"
          aria-label="Make an expert of {row.name}"
          disabled={not console.session.project.can_promote(row.id)}
          on.click={lens.open(:promotion(row.id))}
        >
          "Make an expert…"
        </button>
      }
    }
  </div>
}
