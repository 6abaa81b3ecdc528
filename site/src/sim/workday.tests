import ../rules/routing { Route }
import ./figures { ExpertCount, Figures }
import ./lending { can_lend }
import ./misreading { Eye }
import ./parish { Pages, entries_on }
import ./policy { Policy }
import ./project { Event, answer_count }
import ./story { Seed }
import ./truth
import ./volunteer { Newcomers }

fn finished_with(policy: Policy, seed: Int = 1) -> Project {
  var project = Project(seed)
  project.set_policy(policy)
  work_to_the_end(edit project)
  project
}

fn ruling_count(project: Project) -> Int {
  project.index.entries.count(entry => entry.verdict is :ruled(_))
}

// Has them read up to this many lines, as they would in a sitting.
fn read_lines(edit project: Project, reader: VolunteerId, count: Int) {
  var effort = count
  read_page_in_hand(edit project, reader, edit effort)
  read_new_pages(edit project, reader, edit effort, PagesToLend.all(project))
}

test "left alone, the volunteers publish every entry, and get a few wrong" {
  project = finished_with(Policy {})
  expect project.outcome() == :finished and project.index.published_count() == 720
  expect 0 < truth.wrong_count(project) < 72
}

test "books of any size get finished, and nothing past their end is read" {
  set_time_limit(120s)
  (births, marriages) = each((1, 0), (0, 1), (0, 25), (80, 80))
  var project = Project(1, figures: Figures { pages: Pages { births, marriages } })
  work_to_the_end(edit project)
  expect project.outcome() == :finished
  expect project.index.published_count() == 12 * (births + marriages) == project.parish.lines.size
}

test "nobody is asked for a reading that isn't needed" {
  project = finished_with(Policy { route: :expert_first })
  expect project.index.entries.all(entry => entry.reading_count() == 2)
}

test "a third reader spares the experts" {
  expect ruling_count(finished_with(Policy { route: :third_reader })) * 2
    < ruling_count(finished_with(Policy { route: :expert_first }))
}

test "experts read pages only when they're asked to" {
  expect finished_with(Policy {}).desks[12..].all(desk => desk.lines_read == 0)
  expect finished_with(Policy { experts_read: true }).desks[12..].any(desk => desk.lines_read > 0)
}

test "an abandoned page is taken back on the day that patience runs out, and none of it counts" {
  var project = Project(1)
  project.set_policy(Policy { patience: 5 })
  sheet = Sheet { page: 59, entries: entries_on(59), last_touched: 0, lines_done: 7 }
  project.desks[0].sheet = Sheet { ..sheet, is_abandoned: true }
  for _ in 0..4 { work_a_day(edit project) }

  expect project.desks[0].holds(708)
  work_a_day(edit project)
  expect project.desks[0].sheet is none and project.desks[0].pages_lost == 1
  expect project.index.entries[708].answers.is_empty()
}

test "a page counts only once its last line has been read" {
  var project = Project(1)
  read_lines(edit project, 0, 11)
  expect project.index.entries.all(entry => entry.answers.is_empty())
  read_lines(edit project, 0, 1)
  expect project.all_entries().filter(id => project.index.entries[id].has_answer_from(0))
    == entries_on(0)
}

test "a recalled reader does no more, and others make up for their work" {
  var project = Project(1)
  for _ in 0..40 { work_a_day(edit project) }

  lines_read = project.desks[3].lines_read
  project.recall(3)
  work_to_the_end(edit project)
  expect lines_read > 0 and project.desks[3].lines_read == lines_read
  expect project.outcome() == :finished
}

test "with one reader and no experts, the project is stuck and publishes nothing" {
  var project = Project(1)
  for volunteer in 1..project.team.size { project.recall(volunteer) }

  work_to_the_end(edit project)
  expect project.outcome() == :stuck and project.index.published_count() == 0
}

test "readers get the tests that the policy asks for" {
  for tests_per_page in [0, 3] {
    for desk in finished_with(Policy { tests_per_page }).desks {
      expect desk.tests.size + desk.tests_waiting == desk.lines_read * tests_per_page / 12
    }
  }
}

test "planted tests are taken, by that volunteer alone" {
  var project = Project(1)
  project.set_policy(Policy { tests_per_page: 0 })
  project.plant_tests(4)
  for _ in 0..30 { work_a_day(edit project) }

  expect project.desks[4].tests.size == 6 and project.desks.sum(desk => desk.tests.size) == 6
}

test "spot checks cover their share of the agreed entries" {
  project = finished_with(Policy { route: :third_reader, spot_check_percent: 20 })
  checked = project.desks.sum(desk => desk.spot_checks)
  unchecked = project.index.entries.count(entry => entry.verdict is :agreed(_, _))
  expect checked == (checked + unchecked) / 5 and checked > 100
}

test "checking the riskiest entries leaves fewer errors than checking at random" {
  at_random = Policy { route: :third_reader, spot_check_percent: 15 }
  by_risk = Policy { ..at_random, checks_riskiest_first: true }
  seeds = [1, 2, 3]
  expect seeds.sum(seed => truth.wrong_count(finished_with(by_risk, seed: seed))) * 3
    < seeds.sum(seed => truth.wrong_count(finished_with(at_random, seed: seed))) * 2
}

test "an expert doesn't rule on a line that they're partway through reading" {
  var project = Project(1)
  project.desks[12].sheet = Sheet { page: 0, entries: [0], last_touched: 0 }
  for id in [0, 1] { project.referrals[id] = :ruling }

  var effort = 8
  settle_disputes(edit project, 12, edit effort)
  expect project.index.entries[..2].map(entry => entry.is_published()) == [false, true]
}

test "a recalled expert's spot checks are made again by the others" {
  var project = finished_with(Policy { route: :third_reader, spot_check_percent: 20 })
  withdrawn = project.desks[12].spot_checks
  project.recall(12)
  expect withdrawn > 0 and project.spot_checks_due() == withdrawn
}

test "a spot check says that it corrected an entry only if it did" {
  var project = Project(1)
  project.set_policy(Policy { spot_check_percent: 50 })
  for reader in [0, 1] {
    for id in [0, 1] {
      project.record(id, reader, :reading, ["?", "?", "?", "?", "?"])
    }
  }

  var effort = 8
  make_spot_checks(edit project, 12, edit effort)
  expect project.journal.size == 1 and project.journal[0].event is :spot_checked(12, _, true)

  whole = finished_with(Policy { route: :third_reader, spot_check_percent: 20 })
  corrected = whole.journal.count(note => note.event is :spot_checked(_, _, true))
  expect 0 < corrected * 4 < whole.desks.sum(desk => desk.spot_checks)
}

test "what a volunteer makes of a line doesn't depend on who had it before, or on any recall" {
  undisturbed = finished_with(Policy { tests_per_page: 0 })
  var disturbed = Project(1)
  disturbed.set_policy(Policy { route: :more_readers, tests_per_page: 4 })
  for reader in [2, 9, 3] {
    for _ in 0..15 { work_a_day(edit disturbed) }

    disturbed.recall(reader)
  }

  work_to_the_end(edit disturbed)
  var compared = 0, after_a_recall = 0
  for id, entry in disturbed.index.entries {
    for at, given in entry.answers {
      answers = undisturbed.index.entries[id].answers
      otherwise = answers.first_where(it => it.author == given.author) else continue
      expect given.text == otherwise.text
      compared += 1
      if entry.answers[..at].any(it => it.is_withdrawn) { after_a_recall += 1 }
    }
  }

  expect compared > 150 and after_a_recall > 15
}

test "two readers with the same eye slip on the same line no more often than chance has it" {
  eye = Eye { slip_chance: 0.04, modernizing_chance: 0.0 }
  line = Line {
    truth: ["3 Maj", "Maria", "Jöns Månsson", "Stina", "Berga"],
    smudged: none,
    quirk: 0,
  }

  project = Project(1, figures: Figures { readers: 30 })
  pair = each([0, 1], [0, 15], [12, 29], [12, 30]).map(id => Volunteer { ..project.team[id], eye })
  slips = pair.map(reader => {
    project.all_entries().filter(id => own_reading(line, reader, 1, id) != line.truth)
  })

  // Each gets 18% of the lines wrong, which is 133 of them, and so both get about 25 wrong.
  expect slips.all(ids => 100 < ids.size < 170)
  expect 10 < slips[0].count(id => slips[1].has(id)) < 45
}

test "of the last two experts, neither is lent a page that the other has in hand" {
  var project = Project(1)
  project.set_policy(Policy { experts_read: true })
  project.recall(14)
  for expert in [12, 13] { read_lines(edit project, expert, 1) }

  expect project.holders_of(0) == [12] and project.holders_of(1) == [13]
}

test "an expert finishes the page in hand when all the others are recalled, and is lent no more" {
  var project = Project(1)
  project.set_policy(Policy { experts_read: true })
  read_lines(edit project, 14, 1)
  for volunteer in 0..14 { project.recall(volunteer) }

  expect project.need_of(0) == :reader and project.need_of(12) == :expert
  for _ in 0..60 { work_a_day(edit project) }

  expect project.desks[14].lines_read == 12 and project.desks[14].pages_lost == 0
  expect project.desks[14].sheet is none
}

// Somebody has ruled on each entry, or still could without having read it.
fn expect_an_expert_kept_back(project: Project) {
  experts = project.index.experts.filter(expert => not project.is_recalled(expert))
  for id, entry in project.index.entries {
    expect entry.verdict is :ruled(_)
      or experts.any(it => not entry.has_answer_from(it) and not project.desks[it].holds(id))
  }
}

fn expect_no_wait_in_vain(project: Project) {
  for id, need in project.needs() {
    if need != :reader { continue }
    expect project.team.any(it => project.desks[it.id].holds(id) or can_lend(project, id, it.id))
  }
}

test "however small the team, an expert is kept back on every day, and it's never stuck" {
  set_time_limit(120s)
  (readers, experts) = (each(0..=3), each(1..=3))
  var project = Project(3 * readers + experts)
  project.set_policy(Policy { route: Route.all[each(0..Route.all.size)], experts_read: true })
  for volunteer in readers..project.team.size - experts { project.recall(volunteer) }

  while project.outcome() == :under_way {
    project.referrals[project.day % 720] = :reading
    work_a_day(edit project)
    expect_an_expert_kept_back(project)
    expect_no_wait_in_vain(project)
  }

  // Three years can be too few where every ruling falls to one expert.
  may_be_too_slow = experts == 1 or (readers, experts) == (0, 2)
  expect project.outcome() == :finished or (may_be_too_slow and project.outcome() == :out_of_time)
}

test "an expert is kept back on every day while people join, whatever the team began with" {
  set_time_limit(120s)
  figures = Figures { pages: Pages { births: 6, marriages: 9 }, readers: 2, experts: each(0..=2) }
  var project = Project(5, figures: figures)
  project.set_policy(Policy { route: Route.all[each(0..Route.all.size)], experts_read: true })
  project.take_on(Newcomers { experts: 1 })
  while project.outcome() == :under_way {
    if project.day is 10 | 20 | 30 { project.take_on(Newcomers { readers: 1, experts: 1 }) }
    project.referrals[project.day % project.entry_count()] = :reading
    work_a_day(edit project)
    expect_an_expert_kept_back(project)
    expect_no_wait_in_vain(project)
  }

  expect project.outcome() == :finished and project.day > 30
}

// The form's own figures, with "Read pages when idle" on from 1 February.
fn with_experts_reading(until: Int) -> Project {
  var project = Project(1)
  project.set_policy(Policy { experts_read: true })
  while project.day < until { work_a_day(edit project) }

  project
}

test "three busy experts have dropped no page by 8 March" {
  expect with_experts_reading(35).desks[12..].map(desk => desk.pages_lost) == [0, 0, 0]
}

test "Ulla rules and takes no page, and Margit hands hers in before her first ruling" {
  (margit, ulla) = (12, 14)
  twelfth = with_experts_reading(11)
  expect twelfth.journal.count(it => it.day == 11 and it.event is :settled(by, _) and by == ulla)
    == 1
  expect twelfth.desks[ulla].sheet is none

  project = with_experts_reading(35)
  ruled = project.journal.find_where(it => it.event is :settled(by, _) and by == margit)
    else panic("she has ruled")
  before = project.journal[ruled - 1]
  expect project.journal[ruled].day == 24 and before.day == 24
  expect before.event is :handed_in(by, page, _, _)
    and by == margit
    and project.parish.pages[page].title() == "Births 1818"
  expect project.desks[12..].map(desk => desk.lines_read) == [24, 24, 12]
}

// A small project in which experts read, one of whom may have been a reader, on each of its days.
fn each_day_of(
  seed: Seed,
  experts: ExpertCount,
  policy: Policy,
  promotes: Bool,
  check: fn(Project, Project),
) {
  figures = Figures { pages: Pages { births: 12, marriages: 0 }, readers: 5, experts }
  var project = Project(seed, figures: figures)
  project.set_policy(Policy { ..policy, experts_read: true })
  if promotes and project.can_promote(4) { project.promote(4) }
  while project.outcome() == :under_way and project.day < 90 {
    if project.day % 10 == 9 {
      project.plant_tests((seed + project.day) % project.team.size)
    }

    if project.day % 7 == 6 { project.referrals[(seed + project.day) % 60] = :ruling }
    morning = copy project
    work_a_day(edit project)
    check(morning, project)
  }
}

// It grows with each line that's read, each test that's taken, and each ruling or check.
fn work_done(project: Project, volunteer: VolunteerId) -> Int {
  desk = project.desks[volunteer]
  in_hand = desk.sheet?.lines_done else 0
  desk.lines_read + in_hand + desk.tests.size + answer_count(project, volunteer, :ruling)
}

test "a day of work is never silent, and an expert's page comes before any ruling or check" (
  seed: Seed,
  experts: ExpertCount,
  policy: Policy,
  promotes: Bool,
) {
  set_time_limit(120s)
  each_day_of(seed, experts, policy, promotes, (morning, evening) => {
    for id, desk in evening.desks {
      before = morning.desks[id]
      has_ruled = answer_count(evening, id, :ruling) > answer_count(morning, id, :ruling)
      if has_ruled and before.sheet is some(sheet) {
        expect sheet.entries.all(it => evening.index.entries[it].has_answer_from(id))
      }

      if has_ruled
          or desk.tests != before.tests
          or work_done(evening, id) > work_done(morning, id) {
        expect desk.pages_lost == before.pages_lost
        if desk.sheet is some(sheet) { expect sheet.last_touched == evening.day }
      }
    }
  })
}

test "an expert takes new lines exactly when there are some, and nothing waits for their ruling" (
  seed: Seed,
  experts: ExpertCount,
  policy: Policy,
  promotes: Bool,
) {
  set_time_limit(120s)
  each_day_of(seed, experts, policy, promotes, (_, project) => {
    needs = project.needs()
    for expert in project.index.experts {
      if project.desks[expert].sheet is not none { continue }
      is_awaited = project.all_entries().any(id => {
        needs[id] == :expert and not project.index.entries[id].has_answer_from(expert)
      })

      has_lines = project.all_entries().any(id => can_lend(project, id, expert))
      var later = copy project
      read_lines(edit later, expert, 1)
      expect (later.desks[expert] != project.desks[expert]) == (has_lines and not is_awaited)
    }
  })
}

test "an expert rules on the referrals first, and then in the order of the books" (
  seed: Seed,
  experts: ExpertCount,
  policy: Policy,
  promotes: Bool,
) {
  set_time_limit(120s)
  each_day_of(seed, experts, policy, promotes, (_, project) => {
    needs = project.needs()
    for expert in project.index.experts {
      in_hand = project.desks[expert].sheet?.entries else []
      waiting = project.all_entries().filter(id => {
        needs[id] == :expert
          and not project.index.entries[id].has_answer_from(expert)
          and not in_hand.has(id)
      })

      in_order = waiting.sorted_by(id => project.referrals.get(id) != :ruling)
      var later = copy project, effort = 11
      settle_disputes(edit later, expert, edit effort)
      expect later.journal[project.journal.size..].map(note => note.event)
        == in_order.first_items(2).map(id => Event.settled(expert, id))
    }
  })
}
