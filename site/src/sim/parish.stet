// The books themselves, which are invented from a seed. They hold the truth that the volunteers are
// trying to read.
import random { Rng }

import ../rules/index { EntryId }
import ../rules/transcript { Transcript, field_count }
import ./names

pub const lines_per_page = 12
pub const page_count = 60
pub const entry_count = page_count * lines_per_page
const birth_pages = 40
const first_year = 1811

pub table Book | title: Str  | swedish_title: Str | event: Str {
  births       | "Births"    | "Födde"            | "Birth"
  marriages    | "Marriages" | "Wigde"            | "Marriage"
}

pub fn Book.headings(self) -> [Str; field_count] {
  match self {
    :births => ["Date", "Child", "Father", "Mother", "Farm"]
    :marriages => ["Date", "Groom", "His farm", "Bride", "Her farm"]
  }
}

pub table Condition | label: Str     | smudge_chance: F64 {
  clear             | "Clear ink"    | 0.15
  worn              | "Worn"         | 0.35
  damp              | "Damp-stained" | 0.7
}

pub data Page { book: Book, number: Int, year: Int, condition: Condition }

// A smudged field is hard to read. The quirk decides which misreading the handwriting invites, so
// that two readers can make the same mistake without ever meeting.
pub data Line { truth: Transcript, smudged: Int?, quirk: Int }

pub data Parish { pages: List<Page>, lines: List<Line> }

pub fn page_of(id: EntryId) -> Int { id / lines_per_page }

pub fn all_entries() -> List<EntryId> { List.filled_by(entry_count, id => id) }

pub fn entries_on(page: Int) -> List<EntryId> {
  List.filled_by(lines_per_page, line => page * lines_per_page + line)
}

pub fn Page.title(self) -> Text { "{@book.title} {@year}" }

pub fn Parish.title_of(self, id: EntryId) -> Text {
  "{@pages[page_of(id)].title()}, line {id % lines_per_page + 1}"
}

pub fn Parish.new(seed: Int) -> Parish {
  var rng = random.new(seed)
  var parish = Parish { pages: [], lines: [] }
  for position in 0..page_count {
    page = invent_page(position, edit rng)
    for date in invent_dates(edit rng) {
      parish.lines.push(invent_line(page.book, date, page.condition.smudge_chance, edit rng))
    }

    parish.pages.push(page)
  }

  parish
}

// A birth whose answer the coordinator knows. It's always smudged, since an easy one would show
// little about a reader.
pub fn invent_test(edit rng: Rng) -> Line {
  invent_line(:births, written_date(rng.below(12), rng.between(1, 28)), 1.0, edit rng)
}

// It's a small parish, so each page holds a year.
fn invent_page(position: Int, edit rng: Rng) -> Page {
  (book, offset) = if position < birth_pages {
    (Book.births, position)
  } else {
    (Book.marriages, position - birth_pages)
  }

  conditions: [Condition] = [:clear, :clear, :worn, :worn, :damp]
  condition = conditions[rng.below(conditions.size)]
  Page { book, number: offset + 1, year: first_year + offset, condition }
}

fn invent_dates(edit rng: Rng) -> List<Text> {
  days = List.filled_by(lines_per_page, _ => (rng.below(12), rng.between(1, 28)))
  days.sorted().map(((month, day)) => written_date(month, day))
}

fn written_date(month: Int, day: Int) -> Text { "{day} {names.months[month]}" }

fn invent_line(book: Book, date: Str, smudge_chance: F64, edit rng: Rng) -> Line {
  man = full_name(names.men, "son", edit rng)
  woman = full_name(names.women, "dotter", edit rng)
  farm = pick(names.farms, edit rng)
  truth: Transcript = match book {
    :births => {
      child = pick(if rng.chance(0.5) { names.men } else { names.women }, edit rng)
      [date, child, man, woman, farm]
    }
    :marriages => [date, man, farm, woman, pick(names.farms, edit rng)]
  }

  smudged = if rng.chance(smudge_chance) { some(rng.below(field_count)) } else { none }
  Line { truth, smudged, quirk: rng.below(1_000_000) }
}

fn full_name(given: [Text], ending: Str, edit rng: Rng) -> Text {
  first = pick(given, edit rng)
  "{first} {pick(names.fathers, edit rng)}{ending}"
}

fn pick(choices: [Text], edit rng: Rng) -> Text { choices[rng.below(choices.size)] }
