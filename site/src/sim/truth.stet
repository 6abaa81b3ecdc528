// What no real coordinator could know: how the index compares with what the books really say. It's
// for the error rate and for "Show the truth". What a coordinator could know is in evidence.stet.
import ../rules/index { EntryId }
import ../rules/transcript { field_count, is_right }
import ./project { Project }

// Whether the entry is published and differs from the book.
pub fn is_wrong(project: Project, id: EntryId) -> Bool {
  project.index.entries[id].published_texts()
    .any(text => not is_right(text, project.parish.lines[id].truth))
}

pub fn wrong_count(project: Project) -> Int {
  project.all_entries().count(id => is_wrong(project, id))
}

// Whether the entry is published and right, but has a field that none of its published texts spells
// as the book does.
pub fn has_lost_spelling(project: Project, id: EntryId) -> Bool {
  spec entry = project.index.entries[id]
  claim result
    == (entry.is_published() and not is_wrong(project, id) and any field in 0..field_count {
      not entry.spellings(field).has(project.parish.lines[id].truth[field])
    })

  texts = project.index.entries[id].published_texts()
  if texts.is_empty() or is_wrong(project, id) { return false }
  for field, written in project.parish.lines[id].truth {
    if texts.all(text => text[field] != written) { return true }
  }

  false
}

pub fn lost_spelling_count(project: Project) -> Int {
  project.all_entries().count(id => has_lost_spelling(project, id))
}
