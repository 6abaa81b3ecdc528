// Taking people on, which touches the project, its session and the day's work.
import ./calendar { day_text, last_day }
import ./desk { Desk }
import ./figures { Figures }
import ./parish { Pages }
import ./project { Project }
import ./samples { a_reader, an_expert, with_only }
import ./session { Session }
import ./story { Seed, Story }
import ./volunteer { Newcomers, Volunteer }

test "newcomers change nothing today, and are those who'd have been in a larger starting team" {
  var session = Session(Story {})
  before = copy session.project
  for decision in [an_expert, a_reader, a_reader] { session.decide(decision) }

  project = session.project
  expect project.index.entries == before.index.entries and project.team[..15] == before.team
  expect project.desks == before.desks + List.filled(3, Desk {})
  expect project.journal.last_items(3).map(it => it.event)
    == [:joined(15), :joined(16), :joined(17)]
  larger = Project(1, figures: Figures { readers: 14, experts: 4 }).team
  for id, same in [17, 12, 13] {
    expect project.team[15 + id] == Volunteer { ..larger[same], id: 15 + id }
  }
}

// Who said what about each entry, by name.
fn answers_of(project: Project) -> List<List<(Text, Text)>> {
  project.index.entries.map(entry => {
    entry.answers.map(it => (project.team[it.author].name, it.text.join("|")))
  })
}

test "people who join before the first day, in any order, work just as if they'd started" (
  seed: Seed,
  are_experts: [Bool; 5],
) {
  set_time_limit(120s)
  figures = Figures { pages: Pages { births: 8, marriages: 2 }, readers: 11, experts: 1 }
  var joined = Session(Story.opening(seed, figures))
  for is_expert in are_experts {
    joined.decide(if is_expert { an_expert } else { a_reader })
  }

  experts = are_experts.count(it => it)
  larger = Figures { ..figures, readers: 16 - experts, experts: 1 + experts }
  var started = Session(Story.opening(seed, larger))
  joined.advance(last_day)
  started.advance(last_day)
  expect joined.history == started.history
  expect answers_of(joined.project) == answers_of(started.project)
}

test "a newcomer can work on the very next day" {
  var session = Session(Story {})
  session.decide(:take_on(Newcomers { readers: 18 }))
  session.advance(1)
  expect session.project.desks[15..].any(desk => desk.sheet is not none)
}

test "a stuck project is finished by a new expert's rulings, and then nobody can join" {
  var session = Session(Story { ..with_only([0, 1, 2, 3]), day: last_day })
  expect session.project.outcome() == :stuck and day_text(session.project.day) == "4 December"
  expect session.now().published == 718
  session.decide(an_expert)
  session.advance(last_day)
  project = copy session.project
  expect project.outcome() == :finished and session.now().published == 720
  ruled = project.all_entries().filter(id => project.index.entries[id].has_answer_from(15))
  expect ruled.map(id => project.parish.title_of(id))
    == ["Births 1827, line 4", "Marriages 1824, line 10"]

  story = copy session.story
  session.decide(each(a_reader, an_expert))
  expect session.story == story and session.project.team.size == 16
  session.decide(:recall(15))
  expect session.project.can_anyone_join()
}

test "whoever joins a stuck project, it goes on" (seed: Seed, is_expert: Bool) {
  set_time_limit(120s)
  figures = Figures { pages: Pages { births: 3, marriages: 0 }, readers: 2, experts: 0 }
  var session = Session(Story.opening(seed, figures))
  session.decide(:recall(0))
  session.advance(last_day)
  expect session.project.outcome() == :stuck
  session.decide(if is_expert { an_expert } else { a_reader })
  session.advance(last_day)
  expect session.now().published > 0
}

test "nobody joins after the three years" {
  var session = Session(Story { ..with_only([12]), day: last_day - 1 })
  expect session.project.can_anyone_join()
  session.advance(1)
  session.decide(a_reader)
  expect not session.project.can_anyone_join() and session.project.team.size == 15
}

test "the limits count the recalled, and newcomers who'd pass them are all refused" {
  var session = Session(Story.opening(1, Figures { readers: 29, experts: 6 }))
  for volunteer in [0, 34] { session.decide(:recall(volunteer)) }

  session.decide(:take_on(each(Newcomers { readers: 2 }, Newcomers { readers: 1, experts: 1 })))
  expect session.project.team.size == 35
  session.decide(a_reader)
  expect session.project.team.size == 36 and not session.project.can_anyone_join()
}
