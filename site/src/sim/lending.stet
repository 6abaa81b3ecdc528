// Which lines a volunteer is lent next.
import ../rules/entry { VolunteerId }
import ../rules/index { EntryId }
import ./desk { Sheet }
import ./parish { entries_on, lines_per_page, page_of }
import ./project { Project }

// The pages on which to look for lines to lend, in the order of the books. It's only here for
// speed. With too few experts, disputes wait for years, and a rehearsal would spend most of its
// time having each idle reader look through pages that have nothing for them.
pub type PagesToLend { pages: List<Int> }

pub fn PagesToLend.all(project: Project) -> PagesToLend {
  PagesToLend { pages: List.filled_by(project.parish.pages.size, page => page) }
}

// A page is spent if nobody has it in hand and none of its lines waits for a reader. All that work
// can then do to it is to add rulings, so it stays spent. But a recall, a new policy or any other
// decision may give it lines to lend again, so start from `all` after one.
pub fn PagesToLend.drop_spent(edit self, project: Project) {
  @pages.retain(page => not is_spent(project, page))
}

fn is_spent(project: Project, page: Int) -> Bool {
  // Keeping a page is always safe, and this is a quick way to see that one is unread.
  if project.index.entries[page * lines_per_page].answers.is_empty() { return false }
  project.desks.all(desk => desk.sheet?.page != page)
    and entries_on(page).all(id => project.need_of(id) != :reader)
}

// The earliest page that has lines for this reader, who may be an expert.
pub fn PagesToLend.next_sheet(self, project: Project, reader: VolunteerId) -> Sheet? {
  // A sheet's lines are all on its page, which `Desk.holds` relies on.
  claim if result is some(sheet) {
    every id in sheet.entries { page_of(id) == sheet.page }
  }

  // Lending a line never takes its last free expert.
  claim if result is some(sheet) and project.index.experts.has(reader) {
    every id in sheet.entries { project.has_free_expert_besides(reader, id) }
  }

  // Nor does it keep an expert from an entry that's waiting for them.
  claim if result is not none {
    every id in 0..project.entry_count() {
      project.need_of(id) != :expert or not project.may_rule(reader, id)
    }
  }

  if project.is_expert(reader) and not may_expert_read(project, reader) { return none }
  for page in @pages {
    entries = entries_on(page).filter(id => can_lend(project, id, reader))
    if not entries.is_empty() { return Sheet { page, entries, last_touched: project.day } }
  }

  none
}

// An expert reads only if the policy asks for it, and no entry is waiting for their ruling.
fn may_expert_read(project: Project, expert: VolunteerId) -> Bool {
  project.policy.experts_read and project.waiting_for(expert, 1).is_empty()
}

// An unread line is lent to two readers at once, and any other to one at a time.
pub fn can_lend(project: Project, id: EntryId, reader: VolunteerId) -> Bool {
  // This is asked of line after line, so the cheap tests that rule most of them out come first. Any
  // order gives the same answer, since no test changes anything and no published entry needs a
  // reader.
  entry = project.index.entries[id]
  if entry.is_published() { return false }
  wanted = if entry.reading_count() == 0 { 2 } else { 1 }
  project.desks.count(desk => desk.holds(id)) < wanted
    and project.may_be_lent(id, reader)
    and project.need_of(id) == :reader
}
