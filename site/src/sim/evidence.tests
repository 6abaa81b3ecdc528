import ../rules/samples { Sample }
import ../rules/spelling { Strictness }
import ./policy { Policy }
import ./workday { work_to_the_end }

expect Tally {}.miss_percent() is none
expect Tally { missed: 2, total: 3 }.miss_percent() == 67
expect not is_doubtful(Tally { missed: 4, total: 4 }, Tally { missed: 19, total: 19 })
expect is_doubtful(Tally { missed: 3, total: 5 }, Tally {})
expect is_doubtful(Tally {}, Tally { missed: 5, total: 20 })
expect not is_doubtful(Tally { missed: 2, total: 5 }, Tally { missed: 4, total: 20 })

test "a reader is overruled only where something else was published" {
  var project = Project(1)
  for id in 0..3 {
    truth = project.parish.lines[id].truth
    var misread = copy truth
    misread[1] = "?"
    project.record(id, 0, :reading, if id == 0 { truth } else { misread })
    project.record(id, 1, :reading, truth)
    if id == 1 { project.record(id, 12, :ruling, truth) }
  }

  expect overruled_tally(project, 0) == Tally { missed: 1, total: 2 }
  expect overruled_tally(project, 1) == Tally { missed: 0, total: 2 }
  expect overruled_tally(project, 12) == Tally {}
}

test "by the end, the evidence points at the unreliable readers and not at the careful" {
  for seed in 1..=5 {
    var project = Project(seed)
    project.set_policy(Policy { tests_per_page: 2 })
    work_to_the_end(edit project)
    for volunteer in project.team {
      doubtful = casts_doubt_on(project, volunteer.id)
      if volunteer.temperament == :unreliable { expect doubtful }
      if volunteer.temperament == :careful { expect not doubtful }
    }
  }
}

test "a reading that only spells a name differently doesn't make an entry riskier" {
  var project = Project(1)
  project.set_policy(Policy { strictness: :letter_for_letter })
  for (id, reader, child) in [
    (0, 0, "Carl"), (0, 2, "Carl"), (1, 0, "Carl"), (1, 1, "Karl"), (1, 2, "Carl"),
  ] {
    project.record(id, reader, :reading, ["3 Maj", child, "Nils", "Anna", "Hult"])
  }

  expect risk(project, 1) == risk(project, 0) > 0.0
}

test "an entry is riskier than its two agreeing readings just when someone read another name" (
  readings: [(Sample, Bool); 4],
  strictness: Strictness,
) {
  var project = Project(1)
  project.set_policy(Policy { strictness })
  for reader, (sample, is_recalled) in readings {
    project.record(0, reader, :reading, sample.text())
    if is_recalled { project.recall(reader) }
  }

  :agreed(first, second) = project.index.entries[0].verdict else return
  for reader in [first, second] {
    project.record(1, reader, :reading, readings[reader].0.text())
  }

  names = readings.filter(it => not it.1).map(it => if it.0 == :karl { Sample.carl } else { it.0 })
  if Set.of(names).size > 1 {
    expect risk(project, 0) > risk(project, 1)
  } else {
    expect risk(project, 0) == risk(project, 1)
  }
}
