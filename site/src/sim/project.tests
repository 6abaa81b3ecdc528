test "an entry is wrong if what's published misreads the book, but not if it modernizes it" {
  var project = Project(1)
  id = all_entries().find_where(it => project.parish.lines[it].truth[4] == "Qvarntorp")
    else panic("somebody lives there")
  var modern = copy project.parish.lines[id].truth, misread = copy modern
  modern[4] = "Kvarntorp"
  misread[4] = "Hult"

  project.set_policy(Policy { strictness: :letter_for_letter })
  project.record(id, 0, :reading, misread)
  expect project.wrong_count() == 0
  for reader in [1, 2] { project.record(id, reader, :reading, modern) }

  expect project.index.published_count() == 1 and project.wrong_count() == 0
  project.record(id, 12, :ruling, misread)
  expect project.is_wrong(id) and project.wrong_count() == 1
  project.recall(12)
  expect project.index.published_count() == 1 and project.wrong_count() == 0
}
