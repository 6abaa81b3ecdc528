// The index as the parish would put it online.
import csv
import fields

import ../rules/entry { Entry }
import ../rules/index { EntryId }
import ../rules/spelling { known_spellings }
import ../rules/transcript { field_count }
import ./parish { page_of }
import ./project { Project }

// Where the two readers spelled a name differently, both spellings are given. `variants` is only
// for searching, so that Karl finds Carl, and Carl finds Karl.
pub data Record {
  id: EntryId,
  year: Int,
  date: Text,
  event: Text,
  people: Text,
  farm: Text,
  basis: Text,
  variants: Text,
}

pub Record is fields.Fields

pub fn records_of(project: Project) -> List<Record> {
  claim every id in 0..project.entry_count() {
    (any record in result { record.id == id }) == project.index.entries[id].is_published()
  }

  claim every record in result {
    0 <= record.id < project.entry_count() and is_faithful(record, project)
  }

  claim every at in 1..result.size { result[at - 1].id < result[at].id }

  project.all_entries().filter_map(id => record_of(project, id))
}

// The record gives its entry's page, basis and every field, as they were written.
spec fn is_faithful(record: Record, project: Project) -> Bool {
  entry = project.index.entries[record.id]
  page = project.parish.pages[page_of(record.id)]
  record.year == page.year
    and record.event == page.book.event
    and (record.basis == "Ruling") == (entry.verdict is :ruled(_))
    and record.date == spelled(entry, 0)
    and match page.book {
      :births => record.farm == spelled(entry, 4)
        and record.people
          == "{spelled(entry, 1)}, child of {spelled(entry, 2)} and {spelled(entry, 3)}"
      :marriages => record.farm == "{spelled(entry, 2)} and {spelled(entry, 4)}"
        and record.people == "{spelled(entry, 1)} and {spelled(entry, 3)}"
    }
}

spec fn spelled(entry: Entry, field: Int) -> Text {
  match entry.verdict {
    :open => ""
    :ruled(by) => entry.answers[by].text[field]
    :agreed(first, second) => {
      (a, b) = (entry.answers[first].text[field], entry.answers[second].text[field])
      if a == b { a } else { "{a} / {b}" }
    }
  }
}

fn record_of(project: Project, id: EntryId) -> Record? {
  claim (result is not none) == project.index.entries[id].is_published()
  claim if result is some(record) { record.id == id and is_faithful(record, project) }

  entry = project.index.entries[id]
  first_text = try entry.published_texts().first()
  page = project.parish.pages[page_of(id)]
  said = List.filled_by(first_text.size, field => all_spellings(entry, field))
  (people, farm) = match page.book {
    :births => ("{said[1]}, child of {said[2]} and {said[3]}", said[4])
    :marriages => ("{said[1]} and {said[3]}", "{said[2]} and {said[4]}")
  }

  Record {
    id,
    year: page.year,
    date: said[0],
    event: page.book.event,
    people,
    farm,
    basis: if entry.verdict is :ruled(_) { "Ruling" } else { "Two readers" },
    variants: known_spellings(first_text.join(" ")),
  }
}

fn all_spellings(entry: Entry, field: Int) -> Text {
  require 0 <= field < field_count
  claim result == spelled(entry, field)

  entry.spellings(field).join(" / ")
}

// The mark at the start tells a spreadsheet that å, ä and ö are in UTF-8.
pub fn as_csv(records: [Record]) -> Text {
  // Apart from the quoting, the file is the headings and then each record, letter for letter.
  claim csv.appends_ignoring_quotes(result, "\u{feff}", heading_line() + records.flat_map(line_for))

  var writer = csv.Writer.for_people(',')
  write_line(edit writer, ["Year", "Date", "Event", "People", "Farm", "Published on"])
  prove csv.appends_ignoring_quotes(writer.pending_text(), "", heading_line())
  for at, it in records {
    invariant writer.separator_byte() == ',' and writer.row_ending() == :crlf
    invariant csv.appends_ignoring_quotes(
      writer.pending_text(),
      "",
      heading_line() + records[..at].flat_map(line_for),
    )

    spec before = writer.pending_text()
    write_line(edit writer, ["{it.year}", it.date, it.event, it.people, it.farm, it.basis])
    prove csv.appends_ignoring_quotes(writer.pending_text(), before, line_for(it))
    proof joins(heading_line() + records[..at].flat_map(line_for), line_for(it))
  }

  proof joins("\u{feff}", writer.pending_text())
  "\u{feff}{writer.take_text()}"
}

fn write_line(edit writer: csv.Writer, cells: [Text; 6]) {
  proved require writer.separator_byte() == ',' and writer.row_ending() == :crlf
  claim writer.separator_byte() == ',' and writer.row_ending() == :crlf
  claim csv.appends_ignoring_quotes(
    writer.pending_text(),
    (old writer).pending_text(),
    "{cells[0]},{cells[1]},{cells[2]},{cells[3]},{cells[4]},{cells[5]}\r\n",
  )

  writer.write_row(cells)
}

spec fn heading_line() -> [u8] { "Year,Date,Event,People,Farm,Published on\r\n" }

spec fn line_for(it: Record) -> [u8] {
  "{it.year},{it.date},{it.event},{it.people},{it.farm},{it.basis}\r\n"
}

// Leaving out the quotes of two texts is the same as leaving them out of both together.
proof fn joins(a: [u8], b: [u8]) { claim csv.appends_ignoring_quotes(a + b, a, b) }
