import ./workday { work_to_the_end }

type Days = Int where 1 <= it <= 20
type Step = wait(Days) | decide(Decision)

fn play(seed: Seed, steps: [Step]) -> Session {
  var session = Session(Story { seed })
  for step in steps {
    match step {
      :wait(days) => session.advance(days)
      :decide(decision) => session.decide(decision)
    }
  }

  session
}

test "a saved story brings back the same project" (seed: Seed, steps: [Step; 8]) {
  set_time_limit(120s)
  session = play(seed, steps)
  restored = Session(json.decode<Story>(json.encode(session.story)))
  expect restored.story == session.story and restored.history == session.history
  expect restored.project.index == session.project.index
  expect restored.project.desks == session.project.desks
}

test "whatever is decided, a project with a few volunteers left gets finished" (
  seed: Seed,
  steps: [Step; 6],
) {
  set_time_limit(120s)
  var project = play(seed, steps).project
  work_to_the_end(edit project)
  expect project.outcome() == :finished and project.index.published_count() == entry_count
}

test "a run of policies on one day is saved as its last" {
  var session = Session(Story {})
  for patience in 2..=5 { session.decide(:set_policy(Policy { patience })) }

  session.advance(1)
  session.decide(:set_policy(Policy { patience: 6 }))
  expect session.story.decisions == [
    Dated { day: 28, decision: :set_policy(Policy { patience: 5 }) },
    Dated { day: 29, decision: :set_policy(Policy { patience: 6 }) },
  ]
}

test "the clock stops at the finish, and a recall starts it again" {
  var session = Session(Story { day: last_day })
  finish = session.project.day
  expect session.project.outcome() == :finished and session.history.size == finish + 1
  reopened = session.project.index.resting_on(0).size
  session.decide(:recall(0))
  expect reopened > 0 and session.now().published == entry_count - reopened
  session.advance(3)
  expect session.project.day == finish + 3
}

test "a referred entry is the next that an expert rules on" {
  var session = Session(Story {})
  session.decide(:refer(700, :ruling))
  notes_before = session.project.journal.size
  session.advance(14)
  first = session.project.journal[notes_before..].first_where(it => it.event is :settled(_, _))
  expect first?.event is some(:settled(_, 700))
  expect session.project.referrals.is_empty()
}

// Only the story is saved, so a change to the simulation silently changes every saved project. If
// you mean to make one, put in the new figures.
test "a project that an earlier version saved comes back the same" {
  saved = concat([
    `{"seed":7,"day":90,"decisions":[{"day":28,"decision":{"set_policy":{"route":"by_size",`,
    `"strictness":"known_variants","tests_per_page":1,"spot_check_percent":10,`,
    `"checks_riskiest_first":true,"experts_read":true,"patience":9}}},`,
    `{"day":30,"decision":{"plant_tests":4}},{"day":45,"decision":{"recall":3}},`,
    `{"day":45,"decision":{"refer":[700,"ruling"]}}]}`,
  ])

  session = Session(json.decode<Story>(saved))
  expect session.now() == Snapshot { published: 607, wrong: 19 }
  expect session.project.index.entries.sum(entry => entry.answers.size) == 1608
  expect session.project.journal.size == 341
  expect session.project.desks.map(desk => desk.lines_read)
    == [80, 105, 110, 118, 122, 127, 265, 102, 111, 122, 136, 73, 0, 12, 0]
}
