import json

import ./calendar { day_text, last_day }
import ./figures { ExpertCount, Figures, ReaderCount }
import ./parish { Pages }
import ./policy { Policy }
import ./samples { with_only }
import ./story { Day, Seed, takeover_day }
import ./volunteer { Newcomers }
import ./workday { work_to_the_end }

type Days = Int where 1 <= it <= 20
type Step = wait(Days) | decide(Decision)

fn take_step(edit session: Session, step: Step) {
  match step {
    :wait(days) => session.advance(days)
    :decide(decision) => session.decide(fitted(decision, session.project))
  }
}

// A generated decision may name a volunteer or an entry that only a larger project has, and would
// mostly take on more people than there's room for.
fn fitted(decision: Decision, project: Project) -> Decision {
  match decision {
    :set_policy(_) => decision
    :plant_tests(volunteer) => :plant_tests(volunteer % project.team.size)
    :recall(volunteer) => :recall(volunteer % project.team.size)
    :promote(volunteer) => :promote(volunteer % project.team.size)
    :refer(entry, to) => :refer(entry % project.entry_count(), to)
    :take_on(many) => :take_on(Newcomers { readers: many.readers % 9, experts: many.experts % 3 })
  }
}

fn play(seed: Seed, steps: [Step]) -> Session {
  var session = Session(Story { seed })
  for step in steps { take_step(edit session, step) }

  session
}

// No claim covers the desks, so this holds them against the index.
fn expect_desks_in_order(project: Project) {
  for volunteer, desk in project.desks {
    // A page's lines reach the index when the last of them has been read, and not before.
    handed_in = project.journal.sum(note => match note.event {
      :handed_in(reader, _, lines, _) if reader == volunteer => lines
      else => 0
    })

    readings = project.index.entries.sum(entry => {
      entry.answers.count(it => it.author == volunteer and it.kind == :reading)
    })

    expect readings == handed_in and readings == desk.lines_read

    if project.is_recalled(volunteer) { expect desk.sheet is none and desk.tests_waiting == 0 }
    sheet = desk.sheet else continue
    expect sheet.lines_done < sheet.entries.size
    expect sheet.entries.all(id => not project.index.entries[id].has_answer_from(volunteer))
  }
}

test "whatever is decided, nobody holds work that they may not do" (seed: Seed, steps: [Step; 8]) {
  set_time_limit(120s)
  var session = Session(Story { seed })
  for step in steps {
    take_step(edit session, step)
    expect_desks_in_order(session.project)
  }
}

test "nobody holds forbidden work on any day, while experts read and people are recalled" {
  var session = Session(Story { seed: 3, day: 0 })
  session.decide(:set_policy(Policy { experts_read: true, spot_check_percent: 20, patience: 6 }))
  for recalled in [0, 12, 5, 13] {
    for _ in 0..20 {
      session.advance(1)
      expect_desks_in_order(session.project)
    }

    session.decide(:recall(recalled))
    session.decide(:plant_tests(recalled))
    expect_desks_in_order(session.project)
  }
}

test "each step leads on from the last, and none leads back" (steps: [Step; 8]) {
  set_time_limit(120s)
  var session = Session(Story.opening(1, Figures { pages: Pages { births: 3, marriages: 0 } }))
  for step in steps {
    before = copy session.story
    take_step(edit session, step)
    expect before.change_to(session.story) != :started_over
    if session.story.day > before.day or session.story.decisions.size > before.decisions.size {
      expect session.story.change_to(before) == :started_over
    }
  }
}

test "a saved story brings back the same project" (seed: Seed, steps: [Step; 8]) {
  set_time_limit(120s)
  session = play(seed, steps)
  restored = Session(json.decode<Story>(json.encode(session.story)))
  expect restored.story == session.story and restored.history == session.history
  expect restored.project.index == session.project.index
  expect restored.project.desks == session.project.desks
}

test "with any figures, a save brings back the same project, and nobody holds forbidden work" (
  pages: Pages,
  readers: ReaderCount,
  experts: ExpertCount,
  steps: [Step; 6],
) {
  set_time_limit(240s)
  var session = Session(Story.opening(1, Figures { pages, readers, experts }))
  for step in steps { take_step(edit session, step) }

  expect_desks_in_order(session.project)
  restored = Session(Story.read(json.encode(session.story)) else panic("it was just saved"))
  expect restored.story == session.story and restored.history == session.history
  expect restored.project.index == session.project.index
  expect restored.project.team == session.project.team
}

test "whatever is decided, a project with a few volunteers left gets finished" (
  seed: Seed,
  steps: [Step; 6],
) {
  set_time_limit(120s)
  var project = play(seed, steps).project
  work_to_the_end(edit project)
  expect project.outcome() == :finished and project.index.published_count() == 720
}

test "a run of policies on one day is saved as its last" {
  var session = Session(Story {})
  for patience in 2..=5 { session.decide(:set_policy(Policy { patience })) }

  session.advance(1)
  session.decide(:set_policy(Policy { patience: 6 }))
  expect session.story.decisions == [
    Dated { day: takeover_day, decision: :set_policy(Policy { patience: 5 }) },
    Dated { day: takeover_day + 1, decision: :set_policy(Policy { patience: 6 }) },
  ]
}

test "the clock stops at the finish, and a recall starts it again" {
  var session = Session(Story { day: last_day })
  finish = session.project.day
  expect session.project.outcome() == :finished and session.history.size == finish + 1
  reopened = session.project.index.resting_on(0).size
  session.decide(:recall(0))
  expect reopened > 0 and session.now().published == 720 - reopened
  session.advance(3)
  expect session.project.day == finish + 3
}

test "a project with one expert left ends after three years, and can still be saved" {
  var session = Session(Story {})
  for volunteer in 0..14 { session.decide(:recall(volunteer)) }

  session.advance(2000)
  expect session.project.outcome() == :out_of_time and session.project.day == 1095
  expect json.decode<Story>(json.encode(session.story)) == session.story
}

test "a project is finished if all is published on the last day, though spot checks are due" {
  policy = Policy { tests_per_page: 0, patience: 2 }
  var session = play(1, [
    :decide(:set_policy(Policy { ..policy, route: :third_reader })),
    :decide(:recall(14)),
    :wait(1),
    :decide(:recall(12)),
    :wait(1),
    :decide(:set_policy(Policy {
      ..policy,
      strictness: :letter_for_letter,
      spot_check_percent: 39,
    })),
  ])
  session.advance(2000)
  expect session.project.day == 1095 and session.project.spot_checks_due() > 0
  expect session.project.outcome() == :finished and session.now().published == 720
}

test "a referred entry is the next that an expert rules on" {
  var session = Session(Story {})
  session.decide(:refer(700, :ruling))
  notes_before = session.project.journal.size
  session.advance(14)
  first = session.project.journal[notes_before..].first_where(it => it.event is :settled(_, _))
  expect first?.event is some(:settled(_, 700))
  expect session.project.referrals.is_empty()
}

test "two readers and a lone expert end the same, whether or not experts may read" {
  story = with_only([0, 1, 12], plan: :read_too)
  var reading = Session(story), not_reading = Session(story)
  not_reading.decide(:set_policy(Policy { ..reading.project.policy, experts_read: false }))
  reading.advance(last_day)
  not_reading.advance(last_day)
  project = reading.project
  expect project.outcome() == :finished and day_text(project.day) == "29 September 2028"
  expect truth.wrong_count(project) == 1 and project.desks[12].lines_read == 0
  expect project.index == not_reading.project.index and reading.history == not_reading.history
}

test "three experts publish every entry by themselves, and never all read the same line" {
  project = Session(Story { ..with_only([12, 13, 14], plan: :read_too), day: last_day }).project
  expect project.index.published_count() == 720
  expect project.desks[12..].all(desk => desk.lines_read > 0)
  expect project.index.entries.all(entry => entry.reading_count() < 3)
}

fn recalling_on(day: Day, until: Day) -> Story {
  Story { day: until, decisions: [Dated { day, decision: :recall(0) }] }
}

// Left alone, the first parish ends on day 172.
test "a session passes for a save with other dates only where it had ended before them" {
  under_way = Session(recalling_on(40, 50))
  expect under_way.is_saved_as(recalling_on(40, 50))
  for other in [
    recalling_on(39, 50),
    recalling_on(41, 50),
    recalling_on(40, 51),
    Story { day: 50 },
    Story { ..recalling_on(40, 50), seed: 2 },
  ] {
    expect not under_way.is_saved_as(other)
  }

  // A replay moves this decision too, since it's dated before the one that it follows.
  jumbled = Story { day: 50, decisions: under_way.story.decisions + recalling_on(30, 50).decisions }
  expect not Session(jumbled).is_saved_as(jumbled)

  ended = Session(recalling_on(175, 180))
  expect ended.story == recalling_on(172, 180) and ended.is_saved_as(recalling_on(175, 180))
  expect not ended.is_saved_as(recalling_on(171, 180))
  expect Session(Story { day: 500 }).is_saved_as(Story { day: 500 })
}

// Where a replay ends up. `lines_read` has a figure for each volunteer.
data Replay { now: Snapshot, answers: Int, notes: Int, lines_read: List<Int> }

// Only the story is saved, so a change to the simulation silently changes every saved project. If
// you mean to make one, put the new figures in the tests of old saves.
fn replay_of(saved: [u8]) -> Replay {
  session = Session(Story.read(saved.utf8_lossy()) else panic("an old save can still be read"))
  Replay {
    now: session.now(),
    answers: session.project.index.entries.sum(entry => entry.answers.size),
    notes: session.project.journal.size,
    lines_read: session.project.desks.map(desk => desk.lines_read),
  }
}

test "an old save with a policy, planted tests, a recall and a referral comes back the same" {
  (experts_read, expected) = each(
    (
      false,
      Replay {
        now: Snapshot { published: 608, wrong: 22 },
        answers: 1595,
        notes: 340,
        lines_read: [79, 105, 110, 118, 122, 127, 265, 102, 111, 122, 136, 73, 0, 0, 0],
      },
    ),
    (
      true,
      Replay {
        now: Snapshot { published: 621, wrong: 23 },
        answers: 1617,
        notes: 339,
        lines_read: [79, 98, 110, 118, 122, 127, 265, 102, 111, 131, 136, 73, 0, 24, 0],
      },
    ),
  )

  saved = concat([
    `{"seed":7,"day":90,"decisions":[{"day":28,"decision":{"set_policy":{"route":"by_size",`,
    `"strictness":"known_variants","tests_per_page":1,"spot_check_percent":10,`,
    `"checks_riskiest_first":true,"experts_read":`,
    "{experts_read}",
    `,"patience":9}}},`,
    `{"day":30,"decision":{"plant_tests":4}},{"day":45,"decision":{"recall":3}},`,
    `{"day":45,"decision":{"refer":[700,"ruling"]}}]}`,
  ])

  expect replay_of(saved) == expected
}

test "an old save in which experts never read pages, and only one is left, comes back the same" {
  saved = concat([
    `{"seed":7,"day":120,"decisions":[{"day":28,"decision":{"set_policy":{"route":"more_readers",`,
    `"strictness":"known_variants","tests_per_page":1,"spot_check_percent":10,`,
    `"checks_riskiest_first":true,"experts_read":false,"patience":9}}},`,
    `{"day":30,"decision":{"recall":13}},{"day":45,"decision":{"recall":14}},`,
    `{"day":45,"decision":{"recall":3}},{"day":45,"decision":{"refer":[700,"ruling"]}}]}`,
  ])

  expect replay_of(saved) == Replay {
    now: Snapshot { published: 720, wrong: 30 },
    answers: 1811,
    notes: 376,
    lines_read: [87, 126, 130, 113, 134, 145, 306, 154, 118, 116, 183, 107, 0, 0, 0],
  }
}

test "an old save with its own figures, and newcomers in a mixed order, comes back the same" {
  (experts_read, expected) = each(
    (
      false,
      Replay {
        now: Snapshot { published: 264, wrong: 9 },
        answers: 762,
        notes: 150,
        lines_read: [90, 97, 79, 207, 88, 0, 0, 43, 95, 0, 24],
      },
    ),
    (
      true,
      Replay {
        now: Snapshot { published: 348, wrong: 9 },
        answers: 909,
        notes: 178,
        lines_read: [95, 105, 75, 205, 84, 82, 26, 36, 88, 39, 24],
      },
    ),
  )

  saved = concat([
    `{"seed":11,"day":70,"own_figures":{"pages":{"births":30,"marriages":12},"readers":5,`,
    `"experts":1,"deadline":"2028-03-01","error_goal":1.5},"decisions":[`,
    `{"day":0,"decision":{"set_policy":{"route":"by_size","strictness":"known_variants",`,
    `"tests_per_page":1,"spot_check_percent":10,"checks_riskiest_first":true,`,
    `"experts_read":`,
    "{experts_read}",
    `,"patience":9}}},`,
    `{"day":10,"decision":{"take_on":{"readers":0,"experts":1}}},`,
    `{"day":10,"decision":{"take_on":{"readers":2,"experts":1}}},`,
    `{"day":30,"decision":{"take_on":{"readers":1,"experts":0}}},`,
    `{"day":45,"decision":{"recall":7}}]}`,
  ])

  expect replay_of(saved) == expected
}

test "whatever was decided, a rehearsal's way to the end is the same as a day at a time" (
  readers: ReaderCount,
  experts: ExpertCount,
  policy: Policy,
  steps: [Step; 6],
) {
  set_time_limit(120s)
  figures = Figures { pages: Pages { births: 8, marriages: 0 }, readers, experts }
  var session = Session(Story.opening(1, figures))
  session.decide(:set_policy(policy))
  for step in steps { take_step(edit session, step) }

  var rehearsed = copy session.project
  work_to_the_end(edit rehearsed)
  session.advance(last_day)
  expect rehearsed.journal == session.project.journal and rehearsed.desks == session.project.desks
  expect rehearsed.index == session.project.index and rehearsed.day == session.project.day
}
