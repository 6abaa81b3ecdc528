// The volunteers. Their names are the same in every parish, but their skills are dealt afresh.
import random

import ../rules/entry { VolunteerId }
import ./misreading { Eye }

// A sitting is an evening's work. `pace` is the lines that are read in one, `turnout` is the chance
// of having one on any day, and `flightiness` is the chance of then abandoning the page.
pub table Temperament | label: Str | slip_chance: F64 | pace: Int | turnout: F64
    | flightiness: F64 {
  careful    | "Careful"    | 0.004  | 4 | 0.36 | 0.01
  steady     | "Steady"     | 0.008  | 5 | 0.38 | 0.03
  flighty    | "Flighty"    | 0.010  | 6 | 0.34 | 0.22
  shaky      | "Shaky"      | 0.016  | 5 | 0.34 | 0.05
  unreliable | "Unreliable" | 0.040  | 8 | 0.46 | 0.02
  expert     | "Seasoned"   | 0.0012 | 8 | 0.24 | 0.01
}

pub const most_readers = 30
pub const most_experts = 6

pub table Role | most: Int {
  reader       | most_readers
  expert       | most_experts
}

pub type ReadersJoining = Int where 0 <= it <= most_readers
pub type ExpertsJoining = Int where 0 <= it <= most_experts

pub data Newcomers { readers: ReadersJoining = 0, experts: ExpertsJoining = 0 }

pub fn Newcomers.count(self) -> Int { @readers + @experts }

// A parish has one waiting list of readers and one of experts. `place` is how many are ahead of
// this one on theirs. Who is an expert today is for the project to say.
pub data Volunteer {
  key id: VolunteerId,
  joined_as: Role,
  place: Int,
  name: Text,
  temperament: Temperament,
  eye: Eye,
}

const reader_names: [Str; most_readers] = [
  "Astrid Lind", "Bengt Åkesson", "Cecilia Holm", "David Nyberg", "Elsa Sjögren", "Farid Rahimi",
  "Gunnel Ek", "Håkan Berg", "Ines Wallin", "Joakim Dahl", "Kerstin Öberg", "Leif Sandell",
  "Maud Hedlund", "Nils Ahlgren", "Olga Petrén", "Pontus Rydell", "Rut Engström", "Samir Haddad",
  "Tove Malmberg", "Urban Kvist", "Vera Nordin", "Wilhelm Stråle", "Ylva Boman", "Åke Jernberg",
  "Aino Virtanen", "Bo Gyllander", "Dagny Isberg", "Emil Zetterlund", "Frida Tjäder", "Gösta Uggla",
]

const expert_names: [Str; most_experts] = [
  "Margit Tegnér", "Ragnar Frisk", "Ulla Cederlund", "Sixten Almqvist", "Hedvig Lagerberg",
  "Torsten Wide",
]

// Each dozen readers on the waiting list has this mix.
const reader_temperaments: List<Temperament> = [
  :careful, :careful, :careful, :steady, :steady, :steady, :steady, :flighty, :flighty, :shaky,
  :unreliable, :unreliable,
]

// Whoever has this place on the waiting list. Their id has no part in their name or skill.
pub fn Volunteer.new(seed: Int, id: VolunteerId, role: Role, place: Int) -> Volunteer {
  require 0 <= place < role.most
  claim result.id == id and result.joined_as == role and result.place == place

  (name, (temperament, modernizing_chance)) = match role {
    :reader => (reader_names[place], deal_readers(seed)[place])
    :expert => (expert_names[place], (Temperament.expert, 0.0))
  }

  eye = Eye { slip_chance: temperament.slip_chance, modernizing_chance }
  Volunteer { id, joined_as: role, place, name, temperament, eye }
}

// Each reader's temperament, and their chance of modernizing a spelling.
fn deal_readers(seed: Int) -> List<(Temperament, F64)> {
  var rng = random.stream(seed, 1)
  var dealt = List<(Temperament, F64)>()
  while dealt.size < most_readers {
    var dozen = copy reader_temperaments
    rng.shuffle(edit dozen)
    for temperament in dozen { dealt.push((temperament, 0.4 * rng.float().pow(2.0))) }
  }

  dealt
}

// These lay out everyone's streams of chance. They happen to equal the default figures and the
// limits on a team, but must never follow those: a change to any of them gives people other luck,
// so that saved projects would replay differently. If a limit is raised, find unused streams for
// the new places, and `no_two_share_a_stream` in workday.stet will say whether they are.
const first_reader_streams = 12
const first_expert_streams = 3
const later_reader_streams = 30
const later_expert_streams = 6

// The stream of chance that this volunteer has for one turn, which is a day or an answer. The first
// people's streams leave no gaps, so the later ones' are below zero.
pub fn Volunteer.stream(self, turn: Int) -> Int {
  first = turn * (first_reader_streams + first_expert_streams)
  later = turn * (later_reader_streams + later_expert_streams)
  match @joined_as {
    :reader if @place < first_reader_streams => first + @place
    :expert if @place < first_expert_streams => first + first_reader_streams + @place
    :reader => -(later + @place)
    :expert => -(later + later_reader_streams + @place)
  }
}
