import ../rules/spelling { likeness, modernized }

// These two lists are written out by hand. Readers modernize by the same list of variants that
// judges them, so the simulation would never notice if that lost a spelling.
const respelled: List<(Text, Text)> = [
  ("Carl", "Karl"), ("Pehr", "Per"), ("Eric", "Erik"), ("Gustaf", "Gustav"), ("Olof", "Olov"),
  ("Jacob", "Jakob"), ("Swen", "Sven"), ("Christina", "Kristina"), ("Catharina", "Katarina"),
  ("Cajsa", "Kajsa"), ("Carin", "Karin"), ("Brita", "Britta"), ("Lowisa", "Lovisa"),
  ("Sophia", "Sofia"), ("Carlsson", "Karlsson"), ("Carlsdotter", "Karlsdotter"),
  ("Pehrsson", "Persson"), ("Pehrsdotter", "Persdotter"), ("Ericsson", "Eriksson"),
  ("Ericsdotter", "Eriksdotter"), ("Swensson", "Svensson"), ("Swensdotter", "Svensdotter"),
  ("Qvarntorp", "Kvarntorp"), ("Westanå", "Västanå"), ("Hofgården", "Hovgården"),
  ("Beckebo", "Bäckebo"),
]

const unchanged: List<Text> = [
  "Anders", "Andreas", "Nils", "Mats", "Lars", "Hans", "Johan", "Jonas", "Jöns", "Måns", "Magnus",
  "Anna", "Maria", "Maja", "Märta", "Greta", "Stina", "Lena", "Lisa", "Ingrid", "Sigrid", "Elin",
  "Andersson", "Andersdotter", "Olofsson", "Olofsdotter", "Nilsson", "Nilsdotter", "Matsson",
  "Matsdotter", "Larsson", "Larsdotter", "Hansson", "Hansdotter", "Johansson", "Johansdotter",
  "Jönsson", "Jönsdotter", "Månsson", "Månsdotter", "Ekeby", "Lunden", "Linden", "Norrby", "Näsby",
  "Sjötorp", "Stentorp", "Backa", "Berga", "Hult", "Holm",
]

fn names_in_the_books() -> List<Text> {
  men + women + farms + fathers.flat_map(father => ["{father}son", "{father}dotter"])
}

test "every old spelling in the books is a known variant of today's" {
  expect names_in_the_books().sorted() == (respelled.map(pair => pair.0) + unchanged).sorted()
  for (written, today) in respelled {
    expect modernized(written) == today and likeness(written, today, :known_variants) == :variant
  }

  for name in unchanged { expect modernized(name) == name }
}

test "no two names or months in the books count as the same" {
  words = names_in_the_books() + months
  for i, word in words {
    for earlier in words[..i] {
      expect likeness(word, earlier, :known_variants) == :different
    }
  }
}
