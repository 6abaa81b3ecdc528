// One day in the life of the project.
import random

import ../rules/entry { Kind, VolunteerId }
import ../rules/index { EntryId, keeps_the_record }
import ../rules/transcript { Transcript, is_right }
import ./desk { Sheet, TestResult }
import ./evidence
import ./lending { PagesToLend }
import ./parish { Line, invent_test, lines_per_page }
import ./project { Project }
import ./volunteer { Volunteer }

// Effort is counted in lines read. A ruling takes longer, since the expert looks things up.
const ruling_effort = 4

// All that work does to the index is to add answers, and each is its author's own reading of that
// line in the books. So none is copied from another volunteer, or comes from a test entry.
pub spec fn only_adds_own_work(before: Project, after: Project) -> Bool {
  identical(after.parish, before.parish)
    and identical(after.team, before.team)
    and after.luck == before.luck
    and after.policy == before.policy
    and after.index.experts == before.index.experts
    and after.index.recalled == before.index.recalled
    and keeps_the_record(before.index, after.index)
    and every id in 0..before.entry_count() {
      (earlier, later) = (before.index.entries[id], after.index.entries[id])
      (later.is_published() or not earlier.is_published())
        and every at in earlier.answers.size..later.answers.size {
          is_own_work(before, id, later.answers[at].author, later.answers[at].text)
        }
    }
}

pub spec fn is_own_work(
  project: Project,
  id: EntryId,
  author: VolunteerId,
  text: Transcript,
) -> Bool {
  0 <= id < project.parish.lines.size
    and 0 <= author < project.team.size
    and text == own_reading(project.parish.lines[id], project.team[author], project.luck, id)
}

// Readings are independent because this is given nothing that anybody has answered.
fn own_reading(line: Line, author: Volunteer, luck: Int, id: EntryId) -> Transcript {
  var rng = chance_of_answer(luck, author, id)
  author.eye.read(line, edit rng)
}

// The project has to be under way.
pub fn work_a_day(edit project: Project) {
  claim only_adds_own_work(old project, project)

  work_a_day_with(edit project, PagesToLend.all(project))
}

// This ends just as a day at a time would, but sooner. Nothing is decided on the way, so it needn't
// look again at a page that's spent.
pub fn work_to_the_end(edit project: Project) {
  claim only_adds_own_work(old project, project)

  var to_lend = PagesToLend.all(project)
  while project.outcome() == :under_way {
    to_lend.drop_spent(project)
    work_a_day_with(edit project, to_lend)
  }
}

fn work_a_day_with(edit project: Project, to_lend: PagesToLend) {
  claim only_adds_own_work(old project, project)

  project.day += 1
  for volunteer in working_order(project) {
    if project.is_recalled(volunteer) { continue }
    if sits_down(edit project, volunteer) {
      var effort = project.team[volunteer].temperament.pace
      take_tests(edit project, volunteer, edit effort)

      // Rulings and checks would crowd out the page in hand until it was taken back, so it comes
      // before them.
      read_page_in_hand(edit project, volunteer, edit effort)
      if project.is_expert(volunteer) {
        settle_disputes(edit project, volunteer, edit effort)
        make_spot_checks(edit project, volunteer, edit effort)
      }

      read_new_pages(edit project, volunteer, edit effort, to_lend)
    }

    take_back_if_silent(edit project, volunteer)
  }
}

// The readers, the promoted and then the other experts, so it doesn't matter who joined first.
fn working_order(project: Project) -> List<VolunteerId> {
  project.team
    .map(it => it.id)
    .sorted_by(id => (project.is_expert(id), project.team[id].joined_as == :expert))
}

// Each day and each answer has a stream of chance to itself. So when the coordinator changes one
// thing, the forecast moves because of that, and not because all the dice have been rolled again.
fn chance_of_day(project: Project, volunteer: VolunteerId) -> random.Rng {
  random.stream(project.luck, stream_of_day(project.team[volunteer], project.day))
}

fn chance_of_answer(luck: Int, volunteer: Volunteer, id: EntryId) -> random.Rng {
  random.stream(luck, stream_of_answer(volunteer, id))
}

fn stream_of_day(volunteer: Volunteer, day: Int) -> Int { volunteer.stream(2 * day + 1) }

fn stream_of_answer(volunteer: Volunteer, id: EntryId) -> Int { volunteer.stream(2 * id + 2) }

// Two readers who shared their luck would slip together, and so confirm each other's mistakes.
// Each of `x` and `y` stands for any entry, test or day.
pub proof fn no_two_share_a_stream(
  project: Project,
  a: VolunteerId,
  x: Int,
  b: VolunteerId,
  y: Int,
) {
  require 0 <= a < project.team.size and 0 <= b < project.team.size and 0 <= x and 0 <= y

  spec (first, second) = (project.team[a], project.team[b])
  claim (stream_of_answer(first, x) == stream_of_answer(second, y)) == (a == b and x == y)
  claim (stream_of_day(first, x) == stream_of_day(second, y)) == (a == b and x == y)
  claim stream_of_day(first, x) != stream_of_answer(second, y)
}

// Whether the volunteer works today. They may stay away, or abandon their page, and then they do
// nothing until it's taken back.
fn sits_down(edit project: Project, volunteer: VolunteerId) -> Bool {
  claim only_adds_own_work(old project, project)

  temperament = project.team[volunteer].temperament
  var rng = chance_of_day(project, volunteer)
  if not rng.chance(temperament.turnout) { return false }
  if edit project.desks[volunteer].sheet is some(sheet) {
    if rng.chance(temperament.flightiness) { sheet.is_abandoned = true }
    if sheet.is_abandoned { return false }
  }

  true
}

fn take_back_if_silent(edit project: Project, volunteer: VolunteerId) {
  claim identical(project.index, old project.index)
  claim only_adds_own_work(old project, project)

  sheet = project.desks[volunteer].sheet else return
  silent_days = project.day - sheet.last_touched
  if silent_days < project.policy.patience { return }
  project.note(:taken_back(volunteer, sheet.page, silent_days))
  project.desks[volunteer].sheet = none
  project.desks[volunteer].pages_lost += 1
}

// Tests are mixed in with the page in hand, so working on them shows that it isn't abandoned.
fn take_tests(edit project: Project, reader: VolunteerId, edit effort: Int) {
  claim identical(project.index, old project.index)
  claim only_adds_own_work(old project, project)

  while effort > 0 and project.desks[reader].tests_waiting > 0 {
    past_the_books = project.entry_count() + project.desks[reader].tests.size
    var rng = chance_of_answer(project.luck, project.team[reader], past_the_books)
    line = invent_test(edit rng)
    typed = project.team[reader].eye.read(line, edit rng)
    is_passed = is_right(typed, line.truth)
    if not is_passed { project.note(:failed_test(reader)) }

    day = project.day
    edit desk = project.desks[reader]
    desk.tests.push(TestResult { line, typed, is_passed })
    desk.tests_waiting -= 1
    if edit desk.sheet is some(sheet) { sheet.last_touched = day }
    effort -= 1
  }
}

fn read_page_in_hand(edit project: Project, reader: VolunteerId, edit effort: Int) {
  claim only_adds_own_work(old project, project)

  if effort == 0 { return }
  var sheet = project.desks[reader].sheet.take() else return
  lines = min(effort, sheet.entries.size - sheet.lines_done)
  effort -= lines
  sheet.lines_done += lines
  sheet.last_touched = project.day
  if sheet.lines_done == sheet.entries.size {
    hand_in(edit project, reader, sheet)
  } else {
    project.desks[reader].sheet = sheet
  }
}

// Whoever has effort left has no page in hand, since they'd have spent it on that.
fn read_new_pages(
  edit project: Project,
  reader: VolunteerId,
  edit effort: Int,
  to_lend: PagesToLend,
) {
  require effort == 0 or project.desks[reader].sheet is none
  claim only_adds_own_work(old project, project)

  while effort > 0 {
    sheet = to_lend.next_sheet(project, reader) else return
    project.desks[reader].sheet = sheet
    read_page_in_hand(edit project, reader, edit effort)
  }
}

fn hand_in(edit project: Project, reader: VolunteerId, sheet: Sheet) {
  claim only_adds_own_work(old project, project)

  for id in sheet.entries { answer(edit project, reader, id, :reading) }

  disputes = sheet.entries.count(id => {
    entry = project.index.entries[id]
    not entry.is_published() and entry.reading_count() >= 2
  })

  project.note(:handed_in(reader, sheet.page, sheet.entries.size, disputes))

  rate = project.policy.tests_per_page
  edit desk = project.desks[reader]
  tests_earned_before = desk.lines_read * rate / lines_per_page
  desk.lines_read += sheet.entries.size
  desk.tests_waiting += desk.lines_read * rate / lines_per_page - tests_earned_before
}

fn settle_disputes(edit project: Project, expert: VolunteerId, edit effort: Int) {
  claim only_adds_own_work(old project, project)

  for id in project.waiting_for(expert, effort / ruling_effort) {
    effort -= ruling_effort
    answer(edit project, expert, id, :ruling)
    project.note(:settled(expert, id))
  }
}

fn make_spot_checks(edit project: Project, expert: VolunteerId, edit effort: Int) {
  claim only_adds_own_work(old project, project)

  // Both returns are only for speed, since either way no check would be made. Counting those that
  // are due looks at every entry, and so does putting them in order.
  if effort < ruling_effort { return }
  count = min(effort / ruling_effort, project.spot_checks_due())
  if count == 0 { return }
  for id in spot_check_order(project, expert).first_items(count) {
    agreed = project.index.entries[id].published_texts()[0]
    answer(edit project, expert, id, :ruling)
    ruled = project.index.entries[id].published_texts()[0]
    project.note(:spot_checked(expert, id, not is_right(agreed, ruled)))
    project.desks[expert].spot_checks += 1
    effort -= ruling_effort
  }
}

fn spot_check_order(project: Project, expert: VolunteerId) -> List<EntryId> {
  var order = project.all_entries().filter(id => {
    project.index.entries[id].verdict is :agreed(_, _) and project.may_rule(expert, id)
  })

  if project.policy.checks_riskiest_first {
    order = order.map(id => (-evidence.risk(project, id), id)).sorted().map(((_, id)) => id)
  } else {
    // The quirk is as good as a number drawn from a hat, and says nothing about mistakes.
    order.sort_by(id => project.parish.lines[id].quirk)
  }

  order
}

// The riskiest entries are chosen without a look at what the books really say.
pub proof fn ranking_is_blind(a: Project, b: Project, expert: VolunteerId) {
  require identical(a.index, b.index) and identical(a.desks, b.desks)
  require identical(a.parish.pages, b.parish.pages)
  require a.policy.checks_riskiest_first and b.policy.checks_riskiest_first
  require 0 <= expert < a.desks.size
  claim if spot_check_order(a, expert) returns first {
    if spot_check_order(b, expert) returns second { first == second }
  }
}

fn answer(edit project: Project, author: VolunteerId, id: EntryId, kind: Kind) {
  claim only_adds_own_work(old project, project)

  text = own_reading(project.parish.lines[id], project.team[author], project.luck, id)
  project.record(id, author, kind, text) catch _ {
    panic("work is only given to someone who may do it")
  }

  if kind == :ruling or project.referrals.get(id) == kind { _ = project.referrals.swap_remove(id) }
}
