import ./samples { Sample }

// Volunteers 0, 1, 2 and so on each read the line.
fn read_as(samples: [Sample]) -> Entry {
  var entry = Entry(:known_variants)
  for author, sample in samples {
    entry.add(Answer { author, kind: :reading, text: sample.text() })
  }

  entry
}

expect read_as([]).verdict == :open
expect read_as([:carl]).verdict == :open
expect read_as([:carl, :carin, :lars]).verdict == :open
expect read_as([:carl, :carin, :karl]).verdict == :agreed(0, 2)

test "both spellings of an agreed name are published" {
  expect read_as([:carl, :karl]).published_texts().map(text => text[1]) == ["Carl", "Karl"]
}

test "late readings don't change what's published" {
  expect read_as([:lars, :carl, :carl, :lars]).verdict == :agreed(1, 2)
}

test "a majority in each field isn't two readings that agree" {
  var entry = Entry(:known_variants)
  for author in 0..3 {
    var text = Sample.carl.text()
    text[author] = "?"
    entry.add(Answer { author, kind: :reading, text })
  }

  expect not entry.is_published()
}

test "a ruling outranks an agreement until it's withdrawn" {
  var entry = read_as([:lars, :lars])
  entry.add(Answer { author: 9, kind: :ruling, text: Sample.carl.text() })
  expect entry.published_texts() == [Sample.carl.text()]
  entry.withdraw(9)
  expect entry.verdict == :agreed(0, 1)
}

test "a withdrawn reading stays on the record, and another pair may take over" {
  var entry = read_as([:carl, :carl, :karl])
  entry.withdraw(0)
  expect entry.verdict == :agreed(1, 2)
  entry.withdraw(2)
  expect entry.verdict == :open and entry.reading_count() == 1
  expect entry.answers.map(answer => answer.text[1]) == ["Carl", "Carl", "Karl"]
}

test "an agreement that rests on a variant goes when variants aren't allowed" {
  var entry = read_as([:carl, :karl])
  entry.set_strictness(:letter_for_letter)
  expect not entry.is_published()
  entry.set_strictness(:known_variants)
  expect entry.is_published()
}
