// The volunteers. Their names are the same in every parish, but their skills are dealt afresh.
import random { Rng }

import ../rules/entry { VolunteerId }
import ./misreading { Eye }

// A sitting is an evening's work. `pace` is the lines that are read in one, `turnout` is the chance
// of having one on any day, and `flightiness` is the chance of then abandoning the page.
pub table Temperament | label: Str | slip_chance: F64 | pace: Int | turnout: F64
    | flightiness: F64 {
  careful    | "Careful"    | 0.004  | 4 | 0.36 | 0.01
  steady     | "Steady"     | 0.008  | 5 | 0.38 | 0.03
  flighty    | "Flighty"    | 0.010  | 6 | 0.34 | 0.22
  shaky      | "Shaky"      | 0.016  | 5 | 0.34 | 0.05
  unreliable | "Unreliable" | 0.040  | 8 | 0.46 | 0.02
  expert     | "Seasoned"   | 0.0012 | 8 | 0.24 | 0.01
}

pub data Volunteer { key id: VolunteerId, name: Text, temperament: Temperament, eye: Eye }

pub fn Volunteer.is_expert(self) -> Bool { @temperament == :expert }

const reader_names: List<Text> = [
  "Astrid Lind", "Bengt Åkesson", "Cecilia Holm", "David Nyberg", "Elsa Sjögren", "Farid Rahimi",
  "Gunnel Ek", "Håkan Berg", "Ines Wallin", "Joakim Dahl", "Kerstin Öberg", "Leif Sandell",
]

const expert_names: List<Text> = ["Margit Tegnér", "Ragnar Frisk", "Ulla Cederlund"]

const reader_temperaments: List<Temperament> = [
  :careful, :careful, :careful, :steady, :steady, :steady, :steady, :flighty, :flighty, :shaky,
  :unreliable, :unreliable,
]

pub const team_size = reader_names.size + expert_names.size

// A volunteer's id is their position in the list. The readers come first.
pub fn invent_team(edit rng: Rng) -> List<Volunteer> {
  var temperaments = copy reader_temperaments
  rng.shuffle(edit temperaments)
  temperaments.grow_by(expert_names.size, :expert)

  var team = List<Volunteer>()
  for id, name in reader_names + expert_names {
    temperament = temperaments[id]
    modernizing_chance = if temperament == :expert { 0.0 } else { 0.4 * rng.float().pow(2.0) }
    eye = Eye { slip_chance: temperament.slip_chance, modernizing_chance }
    team.push(Volunteer { id, name, temperament, eye })
  }

  team
}
