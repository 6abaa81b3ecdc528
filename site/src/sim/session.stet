// The running project, with the story of how it got there, and its figures on each day so far.
import ../rules/entry { VolunteerId }
import ../rules/index { adds_no_answer, keeps_the_record, stands_without }
import ./project { Project, only_adds_people, only_promotes }
import ./story { Dated, Decision, Story }
import ./truth
import ./workday { is_own_work, only_adds_own_work, work_a_day }

pub data Snapshot { published: Int, wrong: Int }

pub fn Snapshot.error_percent(self) -> F64? {
  if @published == 0 { none } else { 100.0 * F64(@wrong) / F64(@published) }
}

// The history has a snapshot of the end of each day, and its last is of the present.
pub type Session {
  pub readonly story: Story,
  pub readonly project: Project,
  pub readonly history: List<Snapshot>,
}
  claim every method { keeps_the_record(old @project.index, @project.index) }
  claim every method { @story.own_figures == old @story.own_figures }
  // A verdict goes by the story's figures, so they have to be those of the index.
  claim @project.entry_count() == @story.figures().pages.entry_count()
  // However the project got here, each answer is its author's own reading of that line.
  claim every id, entry in @project.index.entries {
    every answer in entry.answers { is_own_work(@project, id, answer.author, answer.text) }
  }
  // Those who are recalled are the ones whose recalls are in the story that's saved.
  claim every volunteer: VolunteerId {
    @project.index.recalled.has(volunteer) == recalls(@story.decisions, volunteer)
  }
  // The experts are those who joined as experts, and those whose promotions are in that story.
  claim every volunteer: VolunteerId {
    is_promoted(@project, volunteer) == promotes(@story.decisions, volunteer)
  }

spec fn recalls(decisions: [Dated], volunteer: VolunteerId) -> Bool {
  any dated in decisions { dated.decision is :recall(named) and named == volunteer }
}

spec fn promotes(decisions: [Dated], volunteer: VolunteerId) -> Bool {
  any dated in decisions { dated.decision is :promote(named) and named == volunteer }
}

spec fn is_promoted(project: Project, id: VolunteerId) -> Bool {
  0 <= id < project.team.size and project.team[id].joined_as == :reader and project.is_expert(id)
}

pub fn Session.new(story: Story) -> Session {
  // A reload neither undoes a recall nor makes one.
  claim every volunteer: VolunteerId {
    result.project.index.recalled.has(volunteer) == recalls(story.decisions, volunteer)
  }

  // The same goes for a promotion.
  claim every volunteer: VolunteerId {
    is_promoted(result.project, volunteer) == promotes(story.decisions, volunteer)
  }

  // Nor does it lose a decision. If the project now ends before one's date, it's made at the end.
  claim result.story.decisions.map(it => it.decision) == story.decisions.map(it => it.decision)
  claim result.story.own_figures == story.own_figures

  project = Project(story.seed, figures: story.figures())
  var session = Session {
    story: Story { ..story, day: 0, decisions: [] },
    history: [snapshot_of(project)],
    project,
  }

  for at, dated in story.decisions {
    invariant every volunteer: VolunteerId {
      session.project.index.recalled.has(volunteer) == recalls(story.decisions[..at], volunteer)
    }

    invariant every volunteer: VolunteerId {
      is_promoted(session.project, volunteer) == promotes(story.decisions[..at], volunteer)
    }

    session.advance(dated.day - session.project.day)
    session.carry_out(dated.decision)
  }

  session.advance(story.day - session.project.day)
  session
}

// Whether this is the project that was saved. Its day, or a decision's, may differ from the saved
// one only if the project had ended before that.
pub fn Session.is_saved_as(self, saved: Story) -> Bool {
  if @story != Story { ..saved, day: @story.day, decisions: @story.decisions } { return false }
  if @story.decisions.map(it => it.decision) != saved.decisions.map(it => it.decision) {
    return false
  }

  for at, dated in @story.decisions {
    if dated.day == saved.decisions[at].day { continue }
    then = Session(Story { ..@story, day: dated.day, decisions: @story.decisions[..at].list() })
    if not then.has_ended_before(saved.decisions[at].day) { return false }
  }

  @story.day == saved.day or @has_ended_before(saved.day)
}

fn Session.has_ended_before(self, day: Int) -> Bool {
  @story.day < day and @project.outcome() != :under_way
}

fn snapshot_of(project: Project) -> Snapshot {
  Snapshot { published: project.index.published_count(), wrong: truth.wrong_count(project) }
}

pub fn Session.now(self) -> Snapshot { @history[@history.size - 1] }

// The day since which every entry has been published, if they all are.
pub fn Session.all_published_since(self) -> Int? {
  if @now().published < @project.entry_count() { return none }
  1 + try @history.find_last_where(day => day.published < @project.entry_count())
}

pub fn Session.recall_days(self) -> List<Int> {
  @story.decisions.filter(dated => dated.decision is :recall(_)).map(dated => dated.day)
}

// Time stands still once there's nothing more that anyone can do.
pub fn Session.advance(edit self, days: Int) {
  claim only_adds_own_work(old @project, @project)

  for _ in 0..days {
    if @project.outcome() != :under_way { return }
    work_a_day(edit @project)
    @story.day = @project.day
    @history.push(snapshot_of(@project))
  }
}

pub fn Session.decide(edit self, decision: Decision) {
  spec before = old @project.index
  claim adds_no_answer(before, @project.index)
  claim match decision {
    :recall(volunteer) => @project.is_recalled(volunteer)
      and every id, entry in @project.index.entries {
        entry.is_published() == stands_without(before.entries[id], volunteer)
      }
    :set_policy(policy) => @project.policy == policy
      and @project.index.recalled == before.recalled
      and (policy.strictness != before.strictness or identical(@project.index, before))
    :plant_tests(_) | :refer(_, _) => identical(@project.index, before)
    :take_on(newcomers) => only_adds_people(old @project, @project)
      and if (old @project).can_take_on(newcomers) {
        @project.team.size == old @project.team.size + newcomers.count()
      } else {
        identical(self, old self)
      }
    :promote(volunteer) => if (old @project).can_promote(volunteer) {
      only_promotes(old @project, @project, volunteer)
    } else {
      identical(self, old self)
    }
  }

  claim every other: VolunteerId {
    @project.index.recalled.has(other)
      == (before.recalled.has(other) or (decision is :recall(named) and named == other))
  }

  if decision is :take_on(newcomers) and not @project.can_take_on(newcomers) { return }
  if decision is :promote(volunteer) and not @project.can_promote(volunteer) { return }

  if decision is :set_policy(_) and @story.ends_with_todays_policy() { @story.decisions.pop() }
  @carry_out(decision)
}

fn Session.carry_out(edit self, decision: Decision) {
  match decision {
    :set_policy(policy) => @project.set_policy(policy)
    :plant_tests(volunteer) => @project.plant_tests(volunteer)
    :recall(volunteer) => @project.recall(volunteer)
    :refer(entry, to) => @project.referrals[entry] = to
    :take_on(newcomers) => @project.take_on(newcomers)
    :promote(volunteer) => @project.promote(volunteer)
  }

  @history[@history.size - 1] = snapshot_of(@project)
  @story.decisions.push(Dated { day: @story.day, decision })
}
