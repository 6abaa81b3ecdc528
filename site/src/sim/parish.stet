// The books themselves, which are invented from a seed. They hold the truth that the volunteers are
// trying to read.
import random { Rng }

import ../rules/index { EntryId }
import ../rules/transcript { Transcript, field_count }
import ./names

pub const lines_per_page = 12
pub const most_pages = 80
pub const first_year = 1811

pub type PageCount = Int where 0 <= it <= most_pages, "A book has from 0 to 80 pages."

// How many pages of each book are to be indexed.
pub data Pages { births: PageCount = 40, marriages: PageCount = 20 }
  where births + marriages >= 1, "There has to be at least one page in all."

pub fn Pages.in_book(self, book: Book) -> PageCount {
  match book {
    :births => @births
    :marriages => @marriages
  }
}

pub fn Pages.entry_count(self) -> Int { (@births + @marriages) * lines_per_page }

pub table Book | title: Str  | swedish_title: Str | event: Str {
  births       | "Births"    | "Födde"            | "Birth"
  marriages    | "Marriages" | "Wigde"            | "Marriage"
}

pub fn Book.headings(self) -> [Str; field_count] {
  match self {
    :births => ["Date", "Child", "Father", "Mother", "Farm"]
    :marriages => ["Date", "Groom", "His farm", "Bride", "Her farm"]
  }
}

pub table Condition | label: Str     | smudge_chance: F64 {
  clear             | "Clear ink"    | 0.15
  worn              | "Worn"         | 0.35
  damp              | "Damp-stained" | 0.7
}

pub data Page { book: Book, year: Int, condition: Condition }

// A smudged field is hard to read. The quirk decides which misreading the handwriting invites, so
// that two readers can make the same mistake without ever meeting.
pub data Line { truth: Transcript, smudged: Int?, quirk: Int }

pub data Parish { pages: List<Page>, lines: List<Line> }

pub fn page_of(id: EntryId) -> Int { id / lines_per_page }

pub fn entries_on(page: Int) -> List<EntryId> {
  List.filled_by(lines_per_page, line => page * lines_per_page + line)
}

pub fn Page.title(self) -> Text { "{@book.title} {@year}" }

pub fn Parish.title_of(self, id: EntryId) -> Text {
  "{@pages[page_of(id)].title()}, line {id % lines_per_page + 1}"
}

// A parish's pages are always invented in this order, so each reads the same whichever others are
// indexed. Saved projects rely on the first two runs.
const runs: List<(Book, Int, Int)> = [
  (:births, 0, 40),
  (:marriages, 0, 20),
  (:births, 40, most_pages),
  (:marriages, 20, most_pages),
]

pub fn Parish.new(seed: Int, wanted: Pages = Pages {}) -> Parish {
  var rng = random.new(seed)
  var written = List<(Page, List<Line>)>()
  for (book, from, to) in runs {
    if written.size == wanted.births + wanted.marriages { break }
    for offset in from..to {
      page = invent_page(book, offset, edit rng)
      var lines = List<Line>()
      for date in invent_dates(edit rng) {
        lines.push(invent_line(book, date, page.condition.smudge_chance, edit rng))
      }

      if offset < wanted.in_book(book) { written.push((page, lines)) }
    }
  }

  written.sort_by(((page, _)) => Int(page.book))
  Parish { pages: written.map(it => it.0), lines: written.flat_map(it => it.1) }
}

// A birth whose answer the coordinator knows. It's always smudged, since an easy one would show
// little about a reader.
pub fn invent_test(edit rng: Rng) -> Line {
  invent_line(:births, written_date(rng.below(12), rng.between(1, 28)), 1.0, edit rng)
}

// It's a small parish, so each page holds a year.
fn invent_page(book: Book, offset: Int, edit rng: Rng) -> Page {
  conditions: [Condition] = [:clear, :clear, :worn, :worn, :damp]
  condition = conditions[rng.below(conditions.size)]
  Page { book, year: first_year + offset, condition }
}

fn invent_dates(edit rng: Rng) -> List<Text> {
  days = List.filled_by(lines_per_page, _ => (rng.below(12), rng.between(1, 28)))
  days.sorted().map(((month, day)) => written_date(month, day))
}

fn written_date(month: Int, day: Int) -> Text { "{day} {names.months[month]}" }

fn invent_line(book: Book, date: Str, smudge_chance: F64, edit rng: Rng) -> Line {
  man = full_name(names.men, "son", edit rng)
  woman = full_name(names.women, "dotter", edit rng)
  farm = pick(names.farms, edit rng)
  truth: Transcript = match book {
    :births => {
      child = pick(if rng.chance(0.5) { names.men } else { names.women }, edit rng)
      [date, child, man, woman, farm]
    }
    :marriages => [date, man, farm, woman, pick(names.farms, edit rng)]
  }

  smudged = if rng.chance(smudge_chance) { some(rng.below(field_count)) } else { none }
  Line { truth, smudged, quirk: rng.below(1_000_000) }
}

fn full_name(given: [Text], ending: Str, edit rng: Rng) -> Text {
  first = pick(given, edit rng)
  "{first} {pick(names.fathers, edit rng)}{ending}"
}

fn pick(choices: [Text], edit rng: Rng) -> Text { choices[rng.below(choices.size)] }
