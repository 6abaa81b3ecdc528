// The index as the parish would put it online.
import csv
import fields

import ../rules/index { EntryId }
import ../rules/spelling { modernized }
import ./parish { all_entries, page_of }
import ./project { Project }

// Where the two readers spelled a name differently, both spellings are given. `modern` is only for
// searching, so that Karl finds Carl.
pub data Record {
  id: EntryId,
  year: Int,
  date: Text,
  event: Text,
  people: Text,
  farm: Text,
  basis: Text,
  modern: Text,
}

pub Record is fields.Fields

pub fn records_of(project: Project) -> List<Record> {
  all_entries().filter_map(id => record_of(project, id))
}

fn record_of(project: Project, id: EntryId) -> Record? {
  entry = project.index.entries[id]
  first_text = try entry.published_texts().first()
  page = project.parish.pages[page_of(id)]
  said = List.filled_by(first_text.size, field => entry.spellings(field).join(" / "))
  (people, farm) = match page.book {
    :births => ("{said[1]}, child of {said[2]} and {said[3]}", said[4])
    :marriages => ("{said[1]} and {said[3]}", "{said[2]} and {said[4]}")
  }

  Record {
    id,
    year: page.year,
    date: said[0],
    event: page.book.event,
    people,
    farm,
    basis: if entry.verdict is :ruled(_) { "Ruling" } else { "Two readers" },
    modern: modernized(first_text.join(" ")),
  }
}

// The mark at the start tells a spreadsheet that å, ä and ö are in UTF-8.
pub fn as_csv(records: [Record]) -> Text {
  var writer = csv.Writer.for_people(',')
  writer.write_row(["Year", "Date", "Event", "People", "Farm", "Published on"])
  for it in records {
    writer.write_row(["{it.year}", it.date, it.event, it.people, it.farm, it.basis])
  }

  "\u{feff}{writer.take_text()}"
}
