// The spellings that count as the same name. They're only ever used to compare readings and to
// search, and never to rewrite a reading.

pub type Strictness = letter_for_letter | known_variants

// Each group is one name. Its first spelling is today's, and the rest are found in the old books.
pub const variants: List<List<Text>> = [
  ["Karl", "Carl"],
  ["Per", "Pehr", "Pär"],
  ["Erik", "Eric", "Erich"],
  ["Gustav", "Gustaf"],
  ["Olov", "Olof", "Oluf"],
  ["Jakob", "Jacob"],
  ["Sven", "Swen"],
  ["Kristina", "Christina", "Chirstina"],
  ["Katarina", "Catharina", "Catrina"],
  ["Kajsa", "Cajsa", "Caisa"],
  ["Karin", "Carin"],
  ["Britta", "Brita"],
  ["Lovisa", "Lowisa"],
  ["Sofia", "Sophia"],
  ["Karlsson", "Carlsson"],
  ["Karlsdotter", "Carlsdotter"],
  ["Persson", "Pehrsson"],
  ["Persdotter", "Pehrsdotter"],
  ["Eriksson", "Ericsson", "Ersson"],
  ["Eriksdotter", "Ericsdotter", "Ersdotter"],
  ["Svensson", "Swensson"],
  ["Svensdotter", "Swensdotter"],
  ["Kvarntorp", "Qvarntorp", "Qwarntorp"],
  ["Västanå", "Westanå", "Wästanå"],
  ["Ekeby", "Ekby"],
  ["Hovgården", "Hofgården"],
  ["Bäckebo", "Beckebo"],
]

const modern_words: Map<Text, Text> = modern_by_spelling()

fn modern_by_spelling() -> Map<Text, Text> {
  var modern = Map<Text, Text>()
  for group in variants {
    for spelling in group { modern[spelling] = group[0] }
  }

  modern
}

// Gives each known word its modern spelling, and leaves the other words as they are.
pub fn modernized(text: Str) -> Text {
  var words = List<Text>()
  for word in text.split(' ') { words.push(modern_words.get(word) else word) }

  words.join(" ")
}

// Every known spelling of each of the text's words, for a search to look in.
pub fn known_spellings(text: Str) -> Text {
  words = text.split(' ').list()
  variants
    .filter(group => words.any(word => group.has(word)))
    .map(group => group.join(" "))
    .join(" ")
}

// How one field of a reading compares with the same field of another.
pub type Likeness = same | variant | different

pub fn likeness(a: Str, b: Str, strictness: Strictness) -> Likeness {
  claim (result == :same) == (a == b)
  claim (result == :variant)
    == (a != b and strictness == :known_variants and modernized(a) == modernized(b))

  if a == b { return :same }
  if strictness == :known_variants and modernized(a) == modernized(b) { return :variant }
  :different
}
