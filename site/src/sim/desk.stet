// One volunteer's work, apart from the answers that they've handed in.
import ../rules/index { EntryId }
import ../rules/transcript { Transcript }
import ./parish { Line, page_of }

// The lines of one page that a volunteer has been asked to read. None of them reaches the index
// until the whole sheet is handed in.
pub data Sheet {
  page: Int,
  entries: List<EntryId>,
  last_touched: Int,
  lines_done: Int = 0,
  // A real coordinator couldn't know this, and only sees the silence.
  is_abandoned: Bool = false,
}

// A test entry is marked against its known answer, and never goes near the index.
pub data TestResult { line: Line, typed: Transcript, is_passed: Bool }

// What one volunteer has in hand, and has done so far.
pub data Desk {
  sheet: Sheet? = none,
  lines_read: Int = 0,
  pages_lost: Int = 0,
  spot_checks: Int = 0,
  tests_waiting: Int = 0,
  tests: List<TestResult> = [],
}

pub fn Desk.holds(self, id: EntryId) -> Bool {
  // Comparing pages is only for speed: this is asked of every desk for each line that might be
  // lent, and it saves nearly all the searches. It's safe because a sheet's lines are all on its
  // page, which `next_sheet` in lending.stet proves.
  @sheet is some(sheet) and sheet.page == page_of(id) and sheet.entries.has(id)
}
