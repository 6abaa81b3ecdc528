import ./policy { Policy }

test "an entry is wrong if what's published misreads the book, but not if it modernizes it" {
  var project = Project(1)
  id = project.all_entries().find_where(it => project.parish.lines[it].truth[4] == "Qvarntorp")
    else panic("somebody lives there")
  var modern = copy project.parish.lines[id].truth, misread = copy modern
  modern[4] = "Kvarntorp"
  misread[4] = "Hult"

  project.set_policy(Policy { strictness: :letter_for_letter })
  project.record(id, 0, :reading, misread)
  expect wrong_count(project) == 0
  for reader in [1, 2] { project.record(id, reader, :reading, modern) }

  expect project.index.published_count() == 1 and wrong_count(project) == 0
  project.record(id, 12, :ruling, misread)
  expect is_wrong(project, id) and wrong_count(project) == 1
  project.recall(12)
  expect project.index.published_count() == 1 and wrong_count(project) == 0
}

test "a spelling is lost only if no published text has it, in an entry that's right" {
  var project = Project(1)
  id = project.all_entries().find_where(it => project.parish.lines[it].truth[4] == "Qvarntorp")
    else panic("somebody lives there")
  truth = copy project.parish.lines[id].truth
  var modern = copy truth
  modern[4] = "Kvarntorp"
  var misdated = copy truth, both = copy modern
  misdated[0] = "?"
  both[0] = "?"

  project.record(id, 0, :reading, misdated)
  project.record(id, 1, :reading, modern)
  expect lost_spelling_count(project) == 0

  // The first reader kept the spelling, but theirs isn't published.
  project.record(id, 2, :reading, modern)
  expect has_lost_spelling(project, id) and lost_spelling_count(project) == 1
  expect wrong_count(project) == 0

  project.record(id, 3, :reading, truth)
  expect has_lost_spelling(project, id)
  project.recall(2)
  expect project.index.published_count() == 1 and lost_spelling_count(project) == 0
  project.record(id, 12, :ruling, both)
  expect wrong_count(project) == 1 and lost_spelling_count(project) == 0
}
