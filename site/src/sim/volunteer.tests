import ./figures { Figures }
import ./parish { Pages }
import ./project { Project }
import ./story { Seed }

fn starting_team(seed: Seed, readers: Int, experts: Int) -> List<Volunteer> {
  Project(seed, figures: Figures {
    pages: Pages { births: 1, marriages: 0 },
    readers,
    experts,
  }).team
}

test "the largest team has thirty-six different names" {
  expect Set.of(starting_team(1, 30, 6).map(it => it.name)).size == 36
}

test "a small team is the heads of the two waiting lists" {
  expect starting_team(1, 5, 1).map(it => it.name) == [
    "Astrid Lind", "Bengt Åkesson", "Cecilia Holm", "David Nyberg", "Elsa Sjögren", "Margit Tegnér",
  ]
}

test "each full dozen readers has the same mix of skills, and only experts are seasoned" (
  seed: Seed,
) {
  team = starting_team(seed, 30, 6)
  for dozen in [team[..12], team[12..24]] {
    counts = Temperament.all.map(kind => dozen.count(it => it.temperament == kind))
    expect counts == [3, 4, 2, 1, 2, 0]
  }

  expect team.all(it => (it.joined_as == :expert) == (it.temperament == :expert))
}

test "a volunteer is the same person in a team of any size" (seed: Seed) {
  whole = starting_team(seed, 30, 6)
  for member in starting_team(seed, 14, 4) {
    same = whole.first_where(it => it.name == member.name) else panic("everyone is in the largest")
    expect Volunteer { ..same, id: member.id } == member
  }
}

test "each volunteer has the streams of chance that saved projects rely on" {
  team = starting_team(1, 30, 6)
  expect [0, 11, 30, 32].map(id => team[id].stream(10)) == [150, 161, 162, 164]
  expect [12, 29, 33, 35].map(id => team[id].stream(10)) == [-372, -389, -393, -395]
}
