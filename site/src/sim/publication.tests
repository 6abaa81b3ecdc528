test "only published entries are listed, with every spelling that they rest on" {
  var project = Project(1)
  project.index.record(0, 0, :reading, ["3 Maj", "Carl", "Nils Ersson", "Anna", "Ekeby"])
  project.index.record(0, 1, :reading, ["3 Maj", "Karl", "Nils Ersson", "Anna", "Ekeby"])
  project.index.record(1, 0, :reading, ["4 Maj", "Lars", "Nils Ersson", "Anna", "Ekeby"])
  project.index.record(492, 12, :ruling, ["9 Juni", "Pehr", "Hult", "Cajsa", "Holm"])
  records = records_of(project)
  expect records.map(it => [it.date, it.event, it.people, it.farm, it.basis].join(" | ")) == [
    "3 Maj | Birth | Carl / Karl, child of Nils Ersson and Anna | Ekeby | Two readers",
    "9 Juni | Marriage | Pehr and Cajsa | Hult and Holm | Ruling",
  ]
  expect records.map(it => it.year) == [1811, 1812]
  expect records[1].modern == "9 Juni Per Hult Kajsa Holm"
  expect as_csv(records).lines()[2].replace("\"", "").trim()
    == "1812,9 Juni,Marriage,Pehr and Cajsa,Hult and Holm,Ruling"
}
