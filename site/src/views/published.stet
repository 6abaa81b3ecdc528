// The published index, to search and to download.
import browser
import icons { Icon }
import extra/data_table { DataTable }

import ../console
import ../lens
import ../rules/spelling
import ../sim/publication { as_csv, records_of }
import ../sim/truth

pub view Published() {
  live project = console.session.project
  live records = records_of(@project)
  live columns = [
    data_table.column("year", "Year"),
    data_table.column("date", "Date", sortable: false),
    data_table.column("event", "Event", filter: true),
    data_table.column("people", "People", cell_class: "wrap", also_shows: ["variants"]),
    data_table.column("farm", "Farm", cell_class: "wrap"),
    data_table.column("basis", "Published on", filter: true),
  ]
  live table = data_table.table(@records, record => "{record.id}", @columns)

  <details>
    <summary>
      "Names are kept as they were read, but a search for Karl or Carl finds both. See the known variants"
    </summary>
    <ul class="variants" aria-label="Known variants">
      for i, group in spelling.variants key i { <li>{group.join(" = ")}</li> }
    </ul>
  </details>
  <DataTable
    table={@table}
    label="Entries"
    empty="Nothing is published at the moment."
    class="in-pane"
  >
    view buttons() {
      <button
        disabled={@records.is_empty()}
        on.click={Files.download(File([as_csv(@records)], "lindasa-index.csv"))}
      >
        <Icon name={icons.download}/>"Download all"
      </button>
    }
    view cell(record, field) {
      match field {
        "year" => "{record.year}"
        "people" => {
          <button class="link people" on.click={lens.open(:entry(record.id))}>
            {record.people}
          </button>
          if lens.shows_truth and truth.is_wrong(@project, record.id) {
            <span class="badge danger">"Wrong"</span>
          }
          if lens.shows_truth and truth.has_lost_spelling(@project, record.id) {
            <span class="badge">"Spelling lost"</span>
          }
        }
        else => "{@table.cell_text(record, field)}"
      }
    }
  </DataTable>
}
