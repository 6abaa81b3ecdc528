// The state of the project on one day, and the simplest changes to it. The rest of Project's
// methods are in this module's parts, in project/:
// - needs.stet says what each entry is waiting for, and who may take it.
// - queue.stet says what there is for the experts to do.
// - ending.stet says whether the project has ended, and how.
// - team.stet takes people on and promotes them.
// Nothing in this module looks at what the books really say. That's left to truth.stet.
import ../rules/entry { Kind, VolunteerId }
import ../rules/index { EntryId, Index, adds_no_answer, keeps_the_record, stands_without }
import ../rules/routing { Need, Options }
import ../rules/transcript { Transcript }
import ./calendar { last_day }
import ./desk { Desk }
import ./figures { Figures }
import ./parish { Parish }
import ./policy { Policy }
import ./volunteer { Newcomers, Role, Volunteer, most_experts, most_readers }

part project/needs, project/queue, project/ending, project/team

// The coordinator plants this many extra tests at a time.
pub const test_batch = 6

pub type Event =
  | handed_in(by: VolunteerId, page: Int, lines: Int, disputes: Int)
  | taken_back(from: VolunteerId, page: Int, silent_days: Int)
  | settled(by: VolunteerId, entry: EntryId)
  | spot_checked(by: VolunteerId, entry: EntryId, was_corrected: Bool)
  | failed_test(by: VolunteerId)
  | recalled(volunteer: VolunteerId, reopened: Int)
  | joined(volunteer: VolunteerId)
  | promoted(volunteer: VolunteerId)

pub data Note { day: Int, event: Event }

// Other modules can change the index only through Project's methods, and can't replace it. The
// claims below bind every method, whichever part it's in.
pub type Project {
  // The parish's waiting lists follow from this. A rehearsal has other luck, but keeps it.
  pub readonly seed: Int,
  // A real coordinator couldn't know a line's `truth`, or a volunteer's `temperament` and `eye`.
  pub readonly parish: Frozen<Parish>,
  pub readonly team: List<Volunteer>,
  pub readonly index: Index,
  pub desks: List<Desk>,
  // Everything that's left to chance follows from this number, which is hidden too.
  pub luck: Int,
  pub readonly policy: Policy = Policy {},
  pub day: Int = 0,
  pub referrals: Map<EntryId, Kind> = Map(),
  pub journal: List<Note> = [],
}
  claim @index.strictness == @policy.strictness
  claim every position, member in @team { member.id == position }
  // The team is the heads of the two waiting lists, within their limits.
  claim every member in @team { 0 <= member.place < headcount(@team, member.joined_as) }
  claim headcount(@team, :reader) <= most_readers
  claim headcount(@team, :expert) <= @index.experts.size <= most_experts
  // Someone's name and skill follow from their place on their waiting list, whenever they joined.
  claim every member in @team {
    identical(member, Volunteer(@seed, member.id, member.joined_as, member.place))
  }
  // Nobody is on the team twice.
  claim every a in @team {
    every b in @team {
      a.id == b.id or a.joined_as != b.joined_as or a.place != b.place
    }
  }
  // Those who may rule are on the team, and are counted once each. All who joined as experts may.
  claim every expert in @index.experts { 0 <= expert < @team.size }
  claim every later in 0..@index.experts.size {
    every earlier in 0..later { @index.experts[earlier] != @index.experts[later] }
  }
  claim every member in @team { member.joined_as == :reader or @index.experts.has(member.id) }
  claim every method { keeps_the_record(old @index, @index) }
  claim every method { keeps_everyone(old @team, @team) }

// Nobody leaves the team, or gets another name, skill or place on the waiting lists.
pub spec fn keeps_everyone(before: [Volunteer], after: [Volunteer]) -> Bool {
  before.size <= after.size and every id in 0..before.size { identical(after[id], before[id]) }
}

// How many have joined from this waiting list. The recalled are counted too.
pub fn headcount(team: [Volunteer], role: Role) -> Int {
  team.count(member => member.joined_as == role)
}

pub fn Project.new(seed: Int, figures: Figures = Figures {}) -> Project {
  claim result.entry_count() == figures.pages.entry_count()
  claim every entry in result.index.entries { entry.answers.is_empty() }
  claim result.index.recalled.is_empty()
  claim headcount(result.team, :reader) == figures.readers
  claim headcount(result.team, :expert) == figures.experts == result.index.experts.size
  claim every member in result.team { result.is_expert(member.id) == (member.joined_as == :expert) }

  var project = Project {
    seed,
    parish: Frozen.of(Parish(seed, wanted: figures.pages)),
    index: Index(figures.pages.entry_count(), [], Policy {}.strictness),
    desks: [],
    team: [],
    luck: seed,
  }

  project.enlist(:reader, figures.readers)
  project.enlist(:expert, figures.experts)
  project
}

pub fn Project.entry_count(self) -> Size { @index.entries.size }

pub fn Project.all_entries(self) -> List<EntryId> { List.filled_by(@entry_count(), id => id) }

pub fn Project.note(edit self, event: Event) { @journal.push(Note { day: @day, event }) }

pub fn Project.is_recalled(self, volunteer: VolunteerId) -> Bool { @index.recalled.has(volunteer) }

pub fn Project.is_expert(self, volunteer: VolunteerId) -> Bool { @index.experts.has(volunteer) }

pub fn Project.has_lone_expert(self) -> Bool {
  @index.experts.count(expert => not @is_recalled(expert)) == 1
}

pub fn Project.holders_of(self, page: Int) -> List<VolunteerId> {
  @team.map(it => it.id).filter(id => @desks[id].sheet?.page == page)
}

pub fn Project.record(edit self, id: EntryId, author: VolunteerId, kind: Kind, text: Transcript) {
  @index.record(id, author, kind, text)
}

pub fn Project.set_policy(edit self, policy: Policy) {
  claim @policy == policy
  claim adds_no_answer(old @index, @index) and @index.recalled == old @index.recalled

  if policy.strictness != @index.strictness { @index.set_strictness(policy.strictness) }
  @policy = policy
}

pub fn Project.recall(edit self, volunteer: VolunteerId) {
  claim adds_no_answer(old @index, @index)
  claim every other: VolunteerId {
    @index.recalled.has(other) == (other == volunteer or old @index.recalled.has(other))
  }

  claim every id in 0..@entry_count() {
    @index.entries[id].is_published() == stands_without(old @index.entries[id], volunteer)
  }

  if @is_recalled(volunteer) { return }
  @note(:recalled(volunteer, @index.resting_on(volunteer).size))
  @index.recall(volunteer)
  @desks[volunteer].sheet = none
  @desks[volunteer].tests_waiting = 0
}

pub fn Project.plant_tests(edit self, volunteer: VolunteerId) {
  if not @is_recalled(volunteer) { @desks[volunteer].tests_waiting += test_batch }
}
