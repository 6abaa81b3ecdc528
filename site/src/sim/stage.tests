import ./policy { Policy }

test "an entry's stage follows its readings, the route and who is left" {
  var project = Project(1)
  for (id, reader, child) in [(1, 0, "A"), (2, 0, "A"), (2, 1, "B"), (3, 0, "A"), (3, 1, "A")] {
    project.record(id, reader, :reading, ["3 Maj", child, "Nils", "Anna", "Hult"])
  }

  project.record(4, 12, :ruling, project.parish.lines[4].truth)
  expect stages_of(project)[..5] == [:unread, :read_once, :with_experts, :agreed, :ruled]
  project.set_policy(Policy { route: :third_reader })
  expect stages_of(project)[2] == :with_readers
  for volunteer in 2..15 { project.recall(volunteer) }

  expect stages_of(project)[..5] == [:unread, :read_once, :stranded, :agreed, :unread]
}
