import ./names
import ./parish { Parish }

expect misreadings("Nils Larsson") == ["Mats Larsson", "Nils Hansson"]
expect misreadings("13 Mars") == ["15 Mars", "13 Maj"]
expect misreadings("Westanå") == ["Westana", "Mestanå"]

test "every word can be misread, and no misreading is a mere variant" {
  family_names = names.fathers.flat_map(father => ["{father}son", "{father}dotter"])
  for word in names.men + names.women + names.farms + names.months + family_names {
    expect not misreadings(word).is_empty()
    for mistake in misreadings(word) {
      expect spelling.likeness(word, mistake, :known_variants) == :different
    }
  }
}

fn mistakes(eye: Eye, lines: [Line]) -> Int {
  var rng = random.new(5)
  lines.count(line => not transcript.agree(eye.read(line, edit rng), line.truth, :known_variants))
}

test "a careless eye makes more mistakes, and modernizing isn't one" {
  lines = Parish(1).lines
  expect mistakes(Eye { slip_chance: 0.0, modernizing_chance: 1.0 }, lines) == 0
  careful = mistakes(Eye { slip_chance: 0.005, modernizing_chance: 0.0 }, lines)
  careless = mistakes(Eye { slip_chance: 0.04, modernizing_chance: 0.0 }, lines)
  expect 0 < careful and careful * 4 < careless
}

test "two readers who misread a smudge usually make the same mistake" {
  var rng = random.new(5)
  eye = Eye { slip_chance: 0.04, modernizing_chance: 0.0 }
  truth: Transcript = ["3 Maj", "Maria", "Jöns Månsson", "Stina Hansdotter", "Berga"]
  line = Line { truth, smudged: 2, quirk: 0 }
  fathers = List.filled_by(200, _ => eye.read(line, edit rng)[2])
  expect fathers.count(father => father == "Johan Månsson") > 110
}
