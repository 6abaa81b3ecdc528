// The mistakes that people make with old Swedish handwriting.
import random { Rng }

import ../rules/spelling
import ../rules/transcript { Transcript, field_count }
import ./parish { Line }

// Whole words that are easily taken for each other.
const lookalikes: List<List<Text>> = [
  ["Anders", "Andreas"],
  ["Nils", "Mats"],
  ["Lars", "Hans"],
  ["Johan", "Jonas", "Jöns"],
  ["Måns", "Magnus"],
  ["Carl", "Claes"],
  ["Pehr", "Peter"],
  ["Eric", "Elias"],
  ["Gustaf", "August"],
  ["Olof", "Otto"],
  ["Jacob", "Isac"],
  ["Swen", "Sten"],
  ["Anna", "Emma", "Alma"],
  ["Christina", "Catharina"],
  ["Lowisa", "Sophia"],
  ["Elin", "Ebba"],
  ["Maria", "Maja", "Märta"],
  ["Brita", "Greta"],
  ["Stina", "Lena", "Lisa"],
  ["Ingrid", "Sigrid"],
  ["Cajsa", "Carin"],
  ["Nilsson", "Matsson"],
  ["Nilsdotter", "Matsdotter"],
  ["Larsson", "Hansson"],
  ["Larsdotter", "Hansdotter"],
  ["Jönsson", "Johansson", "Månsson"],
  ["Jönsdotter", "Johansdotter", "Månsdotter"],
  ["Andersson", "Andreasson"],
  ["Andersdotter", "Andreasdotter"],
  ["Carlsson", "Claesson"],
  ["Carlsdotter", "Claesdotter"],
  ["Pehrsson", "Pettersson"],
  ["Pehrsdotter", "Pettersdotter"],
  ["Ericsson", "Eliasson"],
  ["Ericsdotter", "Eliasdotter"],
  ["Olofsson", "Ottosson"],
  ["Olofsdotter", "Ottosdotter"],
  ["Swensson", "Stensson"],
  ["Swensdotter", "Stensdotter"],
  ["Lunden", "Linden"],
  ["Norrby", "Näsby"],
  ["Sjötorp", "Stentorp"],
  ["Backa", "Berga"],
  ["Hult", "Holm"],
  ["Jan", "Juni", "Juli"],
  ["Mars", "Maj"],
  ["Apr", "Aug"],
  ["Sept", "Febr"],
  ["Oct", "Dec", "Nov"],
]

// Letters that are, with what's on the page first.
const letter_slips: List<(Text, Text)> = [
  ("å", "a"), ("B", "R"), ("Q", "G"), ("W", "M"), ("Ho", "Ha"), ("eb", "el"), ("rn", "m"),
]

const digit_slips: List<(Text, Text)> = [
  ("1", "7"), ("7", "1"), ("3", "5"), ("5", "3"), ("4", "9"), ("9", "4"), ("0", "6"), ("6", "0"),
  ("8", "3"), ("2", "1"),
]

// How often a misreading is the one that the handwriting invites, and not some other.
const lure = 0.75

// How much likelier a smudged field is to be misread than a clean one.
const smudge_penalty = 22.0

// `slip_chance` is for each clean field, and `modernizing_chance` is for each old spelling.
pub data Eye { slip_chance: F64, modernizing_chance: F64 }

// A reading depends on the line and the reader alone. Nobody is shown another's answer.
pub fn Eye.read(self, line: Line, edit rng: Rng) -> Transcript {
  var text = copy line.truth
  for field in 0..field_count {
    penalty = if line.smudged == field { smudge_penalty } else { 1.0 }
    if rng.chance(min(@slip_chance * penalty, 0.85)) {
      pick = if rng.chance(lure) { line.quirk } else { rng.below(1_000_000) }
      text[field] = misreading(text[field], pick)
    } else if rng.chance(@modernizing_chance) {
      text[field] = spelling.modernized(text[field])
    }
  }

  text
}

// One of the field's misreadings. With a line's quirk, it's the one that the handwriting invites.
pub fn misreading(text: Str, pick: Int) -> Text {
  choices = misreadings(text)
  choices[pick % choices.size]
}

// The ways to get one word of a field wrong. A word that looks like another is likelier to be taken
// for that than to lose a letter, so letters only slip in the words that have no lookalike.
fn misreadings(text: Str) -> List<Text> {
  words = text.split(' ').list()
  var found = List<Text>()
  for at, word in words {
    for mistake in misread_word(word) {
      var changed = words.map(it => Text(it))
      changed[at] = mistake
      found.push(changed.join(" "))
    }
  }

  found
}

fn misread_word(word: Str) -> List<Text> {
  if word.to_int() is not none { return slips(word, digit_slips).filter(day => is_a_day(day)) }
  if lookalikes.first_where(it => it.has(word)) is some(group) {
    return group.filter(other => other != word)
  }

  slips(word, letter_slips)
}

fn slips(word: Str, confusions: [(Text, Text)]) -> List<Text> {
  confusions.filter_map(((written, seen)) => {
    (before, after) = word.cut_text(written)
    "{before}{seen}{try after}"
  })
}

fn is_a_day(digits: Str) -> Bool { digits.to_int() is some(day) and 1 <= day <= 28 }
