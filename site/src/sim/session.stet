// A project and how it got there. The simulation repeats exactly, so a seed, the figures and a list
// of the coordinator's decisions are all that has to be saved.
import json { Json }

import ../rules/entry { Kind, VolunteerId }
import ../rules/index { adds_no_answer, keeps_the_record, stands_without }
import ./calendar { last_day }
import ./figures { Figures }
import ./parish { lines_per_page, most_pages }
import ./policy { Policy }
import ./project { Project, only_adds_people, only_promotes }
import ./truth
import ./volunteer { Newcomers, most_experts, most_readers }
import ./workday { is_own_work, only_adds_own_work, work_a_day }

// The coordinator takes over four weeks in, when there's already something to go on.
pub const takeover_day = 28

pub const max_seed = 999_999

pub type Seed = Int where 1 <= it <= max_seed
pub type Day = Int where 0 <= it <= last_day
pub type TeamMember = Int where 0 <= it < most_readers + most_experts
pub type KnownEntry = Int where 0 <= it < 2 * most_pages * lines_per_page

pub type Decision =
  | set_policy(policy: Policy)
  | plant_tests(volunteer: TeamMember)
  | recall(volunteer: TeamMember)
  | refer(entry: KnownEntry, to: Kind)
  | take_on(newcomers: Newcomers)
  | promote(volunteer: TeamMember)

pub data Dated { day: Day, decision: Decision }

pub data Story {
  seed: Seed = 1,
  day: Day = takeover_day,
  decisions: List<Dated> = [],
  own_figures: Figures? = none,
}

pub Story is Json

// A project that the parish has planned itself opens with nothing read.
pub fn Story.opening(seed: Seed, own_figures: Figures?) -> Story {
  Story { seed, own_figures, day: if own_figures is none { takeover_day } else { 0 } }
}

pub fn Story.as_it_opened(self) -> Story { Story.opening(@seed, @own_figures) }

pub fn Story.figures(self) -> Figures { @own_figures else Figures {} }

// A save can't be read if it names a volunteer or an entry that its project doesn't have by then,
// takes on too many, or promotes somebody who couldn't be.
pub fn Story.read(text: Str) -> Story? {
  story = try json.try_decode<Story>(text)
  figures = story.figures()
  var readers: Int = figures.readers, experts: Int = figures.experts
  var team_size = readers + experts, promotable = List.filled_by(readers, id => id)
  for dated in story.decisions {
    fits = match dated.decision {
      :set_policy(_) => true
      :plant_tests(volunteer) | :recall(volunteer) => volunteer < team_size
      :refer(entry, _) => entry < figures.pages.entry_count()
      :take_on(newcomers) => {
        promotable += List.filled_by(newcomers.readers, at => team_size + at)
        team_size += newcomers.count()
        readers += newcomers.readers
        experts += newcomers.experts
        readers <= most_readers and experts <= most_experts
      }
      :promote(volunteer) => {
        experts += 1
        promotable.has(volunteer) and experts <= most_experts
      }
    }

    if not fits { return none }
    if dated.decision is :recall(named) | :promote(named) { promotable.retain(id => id != named) }
  }

  story
}

pub fn Story.before_todays_decisions(self) -> Story {
  Story { ..self, decisions: @decisions.filter(dated => dated.day < @day) }
}

// Dragging a slider sets many policies in a row, and only the last has any effect. So the next
// policy takes the place of such a one.
fn Story.ends_with_todays_policy(self) -> Bool {
  @decisions.last() is some(last) and last.day == @day and last.decision is :set_policy(_)
}

// Whether that story goes on from this one, by more days and decisions, or by one more move of a
// slider. If not, the project has been started over.
pub fn Story.leads_to(self, later: Story) -> Bool {
  count = @decisions.size
  if later.as_it_opened() != @as_it_opened() or later.day < @day or later.decisions.size < count {
    return false
  }

  if later.day == @day
      and later.decisions.size == count
      and @ends_with_todays_policy()
      and later.ends_with_todays_policy() {
    return later.decisions[..count - 1] == @decisions[..count - 1]
  }

  later.decisions[..count] == @decisions and later.decisions[count..].all(it => it.day >= @day)
}

pub data Snapshot { published: Int, wrong: Int }

pub fn Snapshot.error_percent(self) -> F64? {
  if @published == 0 { none } else { 100.0 * F64(@wrong) / F64(@published) }
}

// The history has a snapshot of the end of each day, and its last is of the present.
pub type Session {
  pub readonly story: Story,
  pub readonly project: Project,
  pub readonly history: List<Snapshot>,
}
  claim every method { keeps_the_record(old @project.index, @project.index) }
  claim every method { @story.own_figures == old @story.own_figures }
  // A verdict goes by the story's figures, so they have to be those of the index.
  claim @project.entry_count() == @story.figures().pages.entry_count()
  // However the project got here, each answer is its author's own reading of that line.
  claim every id, entry in @project.index.entries {
    every answer in entry.answers { is_own_work(@project, id, answer.author, answer.text) }
  }
  // Those who are recalled are the ones whose recalls are in the story that's saved.
  claim every volunteer: VolunteerId {
    @project.index.recalled.has(volunteer) == recalls(@story.decisions, volunteer)
  }
  // The experts are those who joined as experts, and those whose promotions are in that story.
  claim every volunteer: VolunteerId {
    is_promoted(@project, volunteer) == promotes(@story.decisions, volunteer)
  }

spec fn recalls(decisions: [Dated], volunteer: VolunteerId) -> Bool {
  any dated in decisions { dated.decision is :recall(named) and named == volunteer }
}

spec fn promotes(decisions: [Dated], volunteer: VolunteerId) -> Bool {
  any dated in decisions { dated.decision is :promote(named) and named == volunteer }
}

spec fn is_promoted(project: Project, id: VolunteerId) -> Bool {
  0 <= id < project.team.size and project.team[id].joined_as == :reader and project.is_expert(id)
}

pub fn Session.new(story: Story) -> Session {
  // A reload neither undoes a recall nor makes one.
  claim every volunteer: VolunteerId {
    result.project.index.recalled.has(volunteer) == recalls(story.decisions, volunteer)
  }

  // The same goes for a promotion.
  claim every volunteer: VolunteerId {
    is_promoted(result.project, volunteer) == promotes(story.decisions, volunteer)
  }

  // Nor does it lose a decision. If the project now ends before one's date, it's made at the end.
  claim result.story.decisions.map(it => it.decision) == story.decisions.map(it => it.decision)
  claim result.story.own_figures == story.own_figures

  project = Project(story.seed, figures: story.figures())
  var session = Session {
    story: Story { ..story, day: 0, decisions: [] },
    history: [snapshot_of(project)],
    project,
  }

  for at, dated in story.decisions {
    invariant every volunteer: VolunteerId {
      session.project.index.recalled.has(volunteer) == recalls(story.decisions[..at], volunteer)
    }

    invariant every volunteer: VolunteerId {
      is_promoted(session.project, volunteer) == promotes(story.decisions[..at], volunteer)
    }

    session.advance(dated.day - session.project.day)
    session.carry_out(dated.decision)
  }

  session.advance(story.day - session.project.day)
  session
}

// Whether this is the project that was saved. Its day, or a decision's, may differ from the saved
// one only if the project had ended before that.
pub fn Session.is_saved_as(self, saved: Story) -> Bool {
  if @story != Story { ..saved, day: @story.day, decisions: @story.decisions } { return false }
  if @story.decisions.map(it => it.decision) != saved.decisions.map(it => it.decision) {
    return false
  }

  for at, dated in @story.decisions {
    if dated.day == saved.decisions[at].day { continue }
    then = Session(Story { ..@story, day: dated.day, decisions: @story.decisions[..at].list() })
    if not then.has_ended_before(saved.decisions[at].day) { return false }
  }

  @story.day == saved.day or @has_ended_before(saved.day)
}

fn Session.has_ended_before(self, day: Int) -> Bool {
  @story.day < day and @project.outcome() != :under_way
}

fn snapshot_of(project: Project) -> Snapshot {
  Snapshot { published: project.index.published_count(), wrong: truth.wrong_count(project) }
}

pub fn Session.now(self) -> Snapshot { @history[@history.size - 1] }

// The day since which every entry has been published, if they all are.
pub fn Session.all_published_since(self) -> Int? {
  if @now().published < @project.entry_count() { return none }
  1 + try @history.find_last_where(day => day.published < @project.entry_count())
}

pub fn Session.recall_days(self) -> List<Int> {
  @story.decisions.filter(dated => dated.decision is :recall(_)).map(dated => dated.day)
}

// Time stands still once there's nothing more that anyone can do.
pub fn Session.advance(edit self, days: Int) {
  claim only_adds_own_work(old @project, @project)

  for _ in 0..days {
    if @project.outcome() != :under_way { return }
    work_a_day(edit @project)
    @story.day = @project.day
    @history.push(snapshot_of(@project))
  }
}

pub fn Session.decide(edit self, decision: Decision) {
  spec before = old @project.index
  claim adds_no_answer(before, @project.index)
  claim match decision {
    :recall(volunteer) => @project.is_recalled(volunteer)
      and every id, entry in @project.index.entries {
        entry.is_published() == stands_without(before.entries[id], volunteer)
      }
    :set_policy(policy) => @project.policy == policy
      and @project.index.recalled == before.recalled
      and (policy.strictness != before.strictness or identical(@project.index, before))
    :plant_tests(_) | :refer(_, _) => identical(@project.index, before)
    :take_on(newcomers) => only_adds_people(old @project, @project)
      and if (old @project).can_take_on(newcomers) {
        @project.team.size == old @project.team.size + newcomers.count()
      } else {
        identical(self, old self)
      }
    :promote(volunteer) => if (old @project).can_promote(volunteer) {
      only_promotes(old @project, @project, volunteer)
    } else {
      identical(self, old self)
    }
  }

  claim every other: VolunteerId {
    @project.index.recalled.has(other)
      == (before.recalled.has(other) or (decision is :recall(named) and named == other))
  }

  if decision is :take_on(newcomers) and not @project.can_take_on(newcomers) { return }
  if decision is :promote(volunteer) and not @project.can_promote(volunteer) { return }

  if decision is :set_policy(_) and @story.ends_with_todays_policy() { @story.decisions.pop() }
  @carry_out(decision)
}

fn Session.carry_out(edit self, decision: Decision) {
  match decision {
    :set_policy(policy) => @project.set_policy(policy)
    :plant_tests(volunteer) => @project.plant_tests(volunteer)
    :recall(volunteer) => @project.recall(volunteer)
    :refer(entry, to) => @project.referrals[entry] = to
    :take_on(newcomers) => @project.take_on(newcomers)
    :promote(volunteer) => @project.promote(volunteer)
  }

  @history[@history.size - 1] = snapshot_of(@project)
  @story.decisions.push(Dated { day: @story.day, decision })
}
