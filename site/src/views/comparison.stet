// An entry's answers side by side, field by field.
import fields
import extra/data_table

import ../rules/entry { Entry }
import ../rules/index { EntryId }
import ../rules/routing
import ../rules/spelling { Likeness, likeness }
import ../rules/transcript { field_count }
import ../sim/parish { page_of }
import ../sim/project { Project }
import ../sim/volunteer { most_experts, most_readers }

table Caption       | text: Str {
  reading           | "Reading"
  ruling            | "Ruling, published"
  published_reading | "Reading, published"
  withdrawn         | "Recalled"
  truth             | "Hidden from the project"
}

data Cell { text: Text, mark: Likeness = :same }

data Row { author: Text, caption: Caption, cells: List<Cell> }
Row is fields.Fields

fn rows_of(project: Project, id: EntryId, shows_truth: Bool) -> List<Row> {
  entry = project.index.entries[id]
  var rows = List<Row>()
  for at, answer in entry.answers {
    cells = List.filled_by(field_count, field => Cell {
      text: answer.text[field],
      mark: mark_of(entry, at, field),
    })

    rows.push(Row {
      author: project.team[answer.author].name,
      caption: caption_of(entry, at),
      cells,
    })
  }

  if shows_truth {
    cells = project.parish.lines[id].truth.map(text => Cell { text })
    rows.push(Row { author: "The book itself", caption: :truth, cells })
  }

  rows
}

fn caption_of(entry: Entry, at: Int) -> Caption {
  if entry.answers[at].is_withdrawn { return :withdrawn }
  match entry.verdict {
    :ruled(by) if by == at => :ruling
    :agreed(first, second) if at == first or at == second => :published_reading
    else => :reading
  }
}

// An answer is compared with what's published. Until something is, no answer is to blame, so a
// disputed field is marked in all of them.
fn mark_of(entry: Entry, at: Int, field: Int) -> Likeness {
  answer = entry.answers[at]
  if answer.is_withdrawn { return :same }
  if not entry.is_published() and routing.disputed(entry).has(field) { return :different }
  first_standing = entry.answers.first_where(it => not it.is_withdrawn) else answer
  reference = entry.published_texts().first() else first_standing.text
  likeness(answer.text[field], reference[field], entry.strictness)
}

// There's room for an answer from everyone, and for the book itself.
const one_page = data_table.Query { page_size: most_readers + most_experts + 1 }

pub view Comparison(project: Project, id: EntryId, shows_truth: Bool) {
  live headings = project.parish.pages[page_of(id)].book.headings().map(heading => Text(heading))
  live columns = [data_table.column("author", "Who", sortable: false)]
    + @headings.map(heading => data_table.column(heading, heading, has_data: false))
  live rows = rows_of(project, id, shows_truth)
  live table = data_table.table(@rows, row => row.author, @columns, query: one_page)

  <data_table.Table
    table={@table}
    label="The answers"
    empty="Nobody has handed in this line yet."
    class="answers"
  >
    view cell(row, field) {
      if @headings.find(field) is some(at) {
        cell = row.cells[at]
        <span class="field {cell.mark.name} {row.caption.name}">{cell.text}</span>
        if cell.mark == :variant { <small class="note">"known variant"</small> }
        if cell.mark == :different { <small class="note differs">"differs"</small> }
      } else {
        <span class="author">{row.author}</span>
        <small class="note role">{row.caption.text}</small>
      }
    }
  </data_table.Table>
}
