expect modernized("Pehr Ericsson") == "Per Eriksson"
expect modernized("14 Mars") == "14 Mars"
expect modernized("") == ""

test "known variants match word by word, unless the comparison is letter for letter" {
  expect likeness("Carl Pehrsson", "Karl Persson", :known_variants) == :variant
  expect likeness("Carl Pehrsson", "Karl Persson", :letter_for_letter) == :different
  expect likeness("Carl", "Carl", :letter_for_letter) == :same
}

test "names that only look alike don't match" {
  expect likeness("Carl", "Carin", :known_variants) == :different
  expect likeness("Carl Persson", "Karl Persdotter", :known_variants) == :different
  expect likeness("Carl Persson", "Karl", :known_variants) == :different
  expect likeness("Carlberg", "Karlberg", :known_variants) == :different
}

test "two listed spellings match only if they're in the same group" {
  for i, group in variants {
    for j, other_group in variants {
      for a in group {
        for b in other_group {
          expect (likeness(a, b, :known_variants) != :different) == (i == j)
        }
      }
    }
  }
}

// The books don't use these, so the test in sim/names.tests wouldn't miss one.
test "the rarer spellings are known too" {
  expect modernized("Pär Erich Oluf Chirstina Catrina Caisa")
    == "Per Erik Olov Kristina Katarina Kajsa"
  expect modernized("Ersson Ersdotter") == "Eriksson Eriksdotter"
  expect modernized("Qwarntorp Wästanå Ekby") == "Kvarntorp Västanå Ekeby"
}
