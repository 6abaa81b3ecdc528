import text_search

import ../rules/spelling { variants }
import ../rules/transcript { Transcript }

test "only published entries are listed, with every spelling that they rest on" {
  var project = Project(1)
  project.record(0, 0, :reading, ["3 Maj", "Carl", "Nils Ersson", "Anna", "Ekeby"])
  project.record(0, 1, :reading, ["3 Maj", "Karl", "Nils Ersson", "Anna", "Ekeby"])
  project.record(1, 0, :reading, ["4 Maj", "Lars", "Nils Ersson", "Anna", "Ekeby"])
  project.record(492, 12, :ruling, ["9 Juni", "Pehr", "Hult", "Cajsa", "Holm"])
  records = records_of(project)
  expect records.map(it => [it.date, it.event, it.people, it.farm, it.basis].join(" | ")) == [
    "3 Maj | Birth | Carl / Karl, child of Nils Ersson and Anna | Ekeby | Two readers",
    "9 Juni | Marriage | Pehr and Cajsa | Hult and Holm | Ruling",
  ]
  expect records.map(it => it.year) == [1811, 1812]
  expect records[1].variants == "Per Pehr Pär Kajsa Cajsa Caisa"
  expect as_csv(records).lines()[2].replace("\"", "").trim()
    == "1812,9 Juni,Marriage,Pehr and Cajsa,Hult and Holm,Ruling"
}

test "the downloaded file keeps the old spelling in every column" {
  var project = Project(1)
  birth: Transcript = ["3 Maj", "Jacob", "Pehr Ericsson", "Cajsa Swensdotter", "Qvarntorp"]
  marriage: Transcript = ["9 Oct", "Gustaf Carlsson", "Westanå", "Brita Pehrsdotter", "Beckebo"]
  modern: Transcript = ["9 Oct", "Gustav Karlsson", "Västanå", "Britta Persdotter", "Bäckebo"]
  project.record(0, 12, :ruling, birth)
  project.record(492, 0, :reading, modern)
  project.record(492, 1, :reading, marriage)
  file = as_csv(records_of(project))
  expect file.starts_with("\u{feff}")
  expect csv.rows(file, ',').map(row => row.join(" | ")) == [
    "Year | Date | Event | People | Farm | Published on",
    "1811 | 3 Maj | Birth | Jacob, child of Pehr Ericsson and Cajsa Swensdotter | Qvarntorp | Ruling",
    "1812 | 9 Oct | Marriage | Gustav Karlsson / Gustaf Carlsson and Britta Persdotter / Brita Pehrsdotter | Västanå / Westanå and Bäckebo / Beckebo | Two readers",
  ]
}

expect csv.rows(as_csv(records_of(Project(1))), ',').size == 1

test "a record is found by every known spelling of its names, however and wherever they're typed" {
  names = variants[each(0..variants.size)]
  for typed in names {
    for field in 1..field_count {
      var project = Project(1), text: Transcript = ["3 Maj", "Nils", "Nils", "Nils", "Nils"]
      text[field] = "Lars {typed}"
      project.record(0, 12, :ruling, text)
      record = records_of(project)[0]
      searched = "{record.people} {record.farm} {record.variants}"
      expect names.filter(name => not text_search.contains(searched, name)) == []
      expect text_search.contains(searched, "Sven") == names[0].starts_with("Sven")
    }
  }
}
