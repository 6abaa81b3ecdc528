fn marks(rows: [Row]) -> List<List<Likeness>> {
  rows.map(row => row.cells[1..3].map(cell => cell.mark))
}

test "a dispute marks every reading, and a ruling only those that it goes against" {
  var project = Project(1)
  project.record(0, 0, :reading, ["3 Maj", "Carl", "Nils", "Anna", "Hult"])
  project.record(0, 1, :reading, ["3 Maj", "Karl", "Mats", "Anna", "Hult"])
  expect marks(rows_of(project, 0, false)) == [[:same, :different], [:variant, :different]]

  project.record(0, 12, :ruling, ["3 Maj", "Carl", "Mats", "Anna", "Hult"])
  expect marks(rows_of(project, 0, false))
    == [[:same, :different], [:variant, :same], [:same, :same]]
  project.recall(0)
  expect rows_of(project, 0, true).map(row => row.caption)
    == [:withdrawn, :reading, :ruling, :truth]
}
