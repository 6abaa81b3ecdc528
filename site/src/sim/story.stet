// What's saved of a project. The simulation repeats exactly, so a seed, the figures and a list of
// the coordinator's decisions are enough. session.stet plays a story back.
import json { Json }

import ../rules/entry { Kind, VolunteerId }
import ./calendar { last_day }
import ./figures { Figures }
import ./parish { lines_per_page, most_pages }
import ./policy { Policy }
import ./volunteer { Newcomers, Role, most_experts, most_readers }

// The coordinator takes over four weeks in, when there's already something to go on.
pub const takeover_day = 28

pub const max_seed = 999_999

pub type Seed = Int where 1 <= it <= max_seed
pub type Day = Int where 0 <= it <= last_day
pub type TeamMember = Int where 0 <= it < most_readers + most_experts
pub type KnownEntry = Int where 0 <= it < 2 * most_pages * lines_per_page

pub type Decision =
  | set_policy(policy: Policy)
  | plant_tests(volunteer: TeamMember)
  | recall(volunteer: TeamMember)
  | refer(entry: KnownEntry, to: Kind)
  | take_on(newcomers: Newcomers)
  | promote(volunteer: TeamMember)

pub data Dated { day: Day, decision: Decision }

pub data Story {
  seed: Seed = 1,
  day: Day = takeover_day,
  decisions: List<Dated> = [],
  own_figures: Figures? = none,
}

pub Story is Json

// A project that the parish has planned itself opens with nothing read.
pub fn Story.opening(seed: Seed, own_figures: Figures?) -> Story {
  Story { seed, own_figures, day: if own_figures is none { takeover_day } else { 0 } }
}

pub fn Story.as_it_opened(self) -> Story { Story.opening(@seed, @own_figures) }

pub fn Story.figures(self) -> Figures { @own_figures else Figures {} }

pub fn Story.before_todays_decisions(self) -> Story {
  Story { ..self, decisions: @decisions.filter(dated => dated.day < @day) }
}

// Dragging a slider sets many policies in a row, and only the last has any effect. So the next
// policy takes the place of such a one.
pub fn Story.ends_with_todays_policy(self) -> Bool {
  @decisions.last() is some(last) and last.day == @day and last.decision is :set_policy(_)
}

// What another tab may have done to a story: just run its clock, gone on and made decisions, or
// started over.
pub type Change = waited(days: Int) | decided | started_over

// How this story became that one. It was started over unless that one can be reached from here.
pub fn Story.change_to(self, later: Story) -> Change {
  if later.day >= @day and later == Story { ..self, day: later.day } {
    return :waited(later.day - @day)
  }

  if @leads_to(later) { :decided } else { :started_over }
}

// Whether that story goes on from this one, by more days and decisions, or by one more move of a
// slider.
fn Story.leads_to(self, later: Story) -> Bool {
  count = @decisions.size
  if later.as_it_opened() != @as_it_opened() or later.day < @day or later.decisions.size < count {
    return false
  }

  if later.day == @day
      and later.decisions.size == count
      and @ends_with_todays_policy()
      and later.ends_with_todays_policy() {
    return later.decisions[..count - 1] == @decisions[..count - 1]
  }

  later.decisions[..count] == @decisions and later.decisions[count..].all(it => it.day >= @day)
}

// A save can't be read if it names a volunteer or an entry that its project doesn't have by then,
// takes on too many, or promotes somebody who couldn't be.
pub fn Story.read(text: Str) -> Story? {
  story = try json.try_decode<Story>(text)
  figures = story.figures()
  var roll = Roll(figures)
  for dated in story.decisions {
    if not roll.allows(dated.decision, figures.pages.entry_count()) { return none }
    roll.follow(dated.decision)
  }

  story
}

// Who is on the team partway through a story, which can be told without playing it back.
// `joined_as` goes by each volunteer's id.
type Roll { joined_as: List<Role>, promoted: Set<VolunteerId>, recalled: Set<VolunteerId> }

fn Roll.new(figures: Figures) -> Roll {
  var roll = Roll { joined_as: [], promoted: Set(), recalled: Set() }
  roll.follow(:take_on(Newcomers { readers: figures.readers, experts: figures.experts }))
  roll
}

fn Roll.allows(self, decision: Decision, entry_count: Int) -> Bool {
  match decision {
    :set_policy(_) => true
    :plant_tests(volunteer) | :recall(volunteer) => volunteer < @joined_as.size
    :refer(entry, _) => entry < entry_count
    :take_on(newcomers) => @has_room_for(newcomers)
    :promote(volunteer) => @joined_as.get(volunteer) == :reader
      and not @promoted.has(volunteer)
      and not @recalled.has(volunteer)
      and @has_room_for(Newcomers { experts: 1 })
  }
}

// A promoted reader counts toward both limits.
fn Roll.has_room_for(self, newcomers: Newcomers) -> Bool {
  readers = @joined_as.count(role => role == :reader)
  experts = @joined_as.count(role => role == :expert) + @promoted.size
  readers + newcomers.readers <= most_readers and experts + newcomers.experts <= most_experts
}

fn Roll.follow(edit self, decision: Decision) {
  match decision {
    :set_policy(_) | :plant_tests(_) | :refer(_, _) => {}
    :recall(volunteer) => @recalled.add(volunteer)
    :promote(volunteer) => @promoted.add(volunteer)
    :take_on(newcomers) => {
      @joined_as.grow_by(newcomers.readers, :reader)
      @joined_as.grow_by(newcomers.experts, :expert)
    }
  }
}
