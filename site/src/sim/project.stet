// The state of the project on one day, and what can be worked out from it.
import ../rules/entry { Kind, VolunteerId }
import ../rules/index { EntryId, Index, adds_no_answer, keeps_the_record, stands_without }
import ../rules/routing { Need, Options }
import ../rules/transcript { Transcript }
import ./calendar { last_day }
import ./desk { Desk }
import ./figures { Figures }
import ./parish { Parish }
import ./policy { Policy }
import ./volunteer { Newcomers, Role, Volunteer, most_experts, most_readers }

// The coordinator plants this many extra tests at a time.
pub const test_batch = 6

pub type Event =
  | handed_in(by: VolunteerId, page: Int, lines: Int, disputes: Int)
  | taken_back(from: VolunteerId, page: Int, silent_days: Int)
  | settled(by: VolunteerId, entry: EntryId)
  | spot_checked(by: VolunteerId, entry: EntryId, was_corrected: Bool)
  | failed_test(by: VolunteerId)
  | recalled(volunteer: VolunteerId, reopened: Int)
  | joined(volunteer: VolunteerId)
  | promoted(volunteer: VolunteerId)

pub data Note { day: Int, event: Event }

// Other files can change the index only through the methods here, and can't replace it.
pub type Project {
  // The parish's lines of volunteers follow from this. A rehearsal has other luck, but keeps it.
  pub readonly seed: Int,
  pub readonly parish: Frozen<Parish>,
  pub readonly team: List<Volunteer>,
  pub readonly index: Index,
  pub desks: List<Desk>,
  // Everything that's left to chance follows from this number.
  pub luck: Int,
  pub readonly policy: Policy = Policy {},
  pub day: Int = 0,
  pub referrals: Map<EntryId, Kind> = Map(),
  pub journal: List<Note> = [],
}
  claim @index.strictness == @policy.strictness
  claim every position, member in @team { member.id == position }
  // The team is the heads of the two lines, within their limits.
  claim every member in @team { 0 <= member.place < headcount(@team, member.joined_as) }
  claim headcount(@team, :reader) <= most_readers
  claim headcount(@team, :expert) <= @index.experts.size <= most_experts
  // Someone's name and skill follow from their place in their line, whenever they joined.
  claim every member in @team {
    identical(member, Volunteer(@seed, member.id, member.joined_as, member.place))
  }
  // Nobody is on the team twice.
  claim every a in @team {
    every b in @team {
      a.id == b.id or a.joined_as != b.joined_as or a.place != b.place
    }
  }
  // Those who may rule are on the team, and are counted once each. All who joined as experts may.
  claim every expert in @index.experts { 0 <= expert < @team.size }
  claim every later in 0..@index.experts.size {
    every earlier in 0..later { @index.experts[earlier] != @index.experts[later] }
  }
  claim every member in @team { member.joined_as == :reader or @index.experts.has(member.id) }
  claim every method { keeps_the_record(old @index, @index) }
  claim every method { keeps_everyone(old @team, @team) }

// Nobody leaves the team, or gets another name, skill or place in the lines.
pub spec fn keeps_everyone(before: [Volunteer], after: [Volunteer]) -> Bool {
  before.size <= after.size and every id in 0..before.size { identical(after[id], before[id]) }
}

// How many have joined from this line. The recalled are counted too.
pub fn headcount(team: [Volunteer], role: Role) -> Int {
  team.count(member => member.joined_as == role)
}

pub fn Project.new(seed: Int, figures: Figures = Figures {}) -> Project {
  claim result.entry_count() == figures.pages.entry_count()
  claim every entry in result.index.entries { entry.answers.is_empty() }
  claim result.index.recalled.is_empty()
  claim headcount(result.team, :reader) == figures.readers
  claim headcount(result.team, :expert) == figures.experts == result.index.experts.size
  claim every member in result.team { result.is_expert(member.id) == (member.joined_as == :expert) }

  var project = Project {
    seed,
    parish: Frozen.of(Parish(seed, wanted: figures.pages)),
    index: Index(figures.pages.entry_count(), [], Policy {}.strictness),
    desks: [],
    team: [],
    luck: seed,
  }

  project.enlist(:reader, figures.readers)
  project.enlist(:expert, figures.experts)
  project
}

pub fn Project.entry_count(self) -> Size { @index.entries.size }

pub fn Project.all_entries(self) -> List<EntryId> { List.filled_by(@entry_count(), id => id) }

pub fn Project.all_pages(self) -> List<Int> { List.filled_by(@parish.pages.size, page => page) }

pub fn Project.note(edit self, event: Event) { @journal.push(Note { day: @day, event }) }

pub fn Project.is_recalled(self, volunteer: VolunteerId) -> Bool { @index.recalled.has(volunteer) }

pub fn Project.is_expert(self, volunteer: VolunteerId) -> Bool { @index.experts.has(volunteer) }

pub fn Project.has_lone_expert(self) -> Bool {
  @index.experts.count(expert => not @is_recalled(expert)) == 1
}

// What each entry is waiting for.
pub fn Project.needs(self) -> List<Need> {
  readers = @readers()
  List.filled_by(@entry_count(), id => @need_given(id, readers, @referrals.get(id)))
}

pub fn Project.need_of(self, id: EntryId) -> Need {
  @need_given(id, @readers(), @referrals.get(id))
}

fn Project.need_given(self, id: EntryId, readers: [VolunteerId], referral: Kind?) -> Need {
  proved require readers == @readers()
  claim if result == :nothing { @index.entries[id].is_published() }
  claim (result == :nobody_left) == (not @index.entries[id].is_published() and @has_nobody_for(id))

  // An entry waits for a reader only if one has it in hand, or may be lent it.
  claim if result == :reader {
    any member in @team {
      @index.refusal(id, member.id, :reading) is none
        and (not @is_expert(member.id)
          or @desks[member.id].holds(id)
          or (@policy.experts_read and @has_free_expert_besides(member.id, id)))
    }
  }

  if referral is none and @index.entries[id].is_published() { return :nothing }

  // Every expert is one of the team.
  prove every expert in @index.experts { @team[expert].id == expert }
  holders = @experts_holding(id)
  prove every holder in holders { @team[holder].id == holder and @desks[holder].holds(id) }
  prove every reader in readers {
    0 <= reader < @team.size
      and @team[reader].id == reader
      and (@policy.experts_read or not @is_expert(reader))
  }

  routing.need_of(@index, id, Options { route: @policy.route, readers, referral, holders })
}

// Another expert, who isn't recalled, has neither answered this entry nor has it in hand.
pub spec fn Project.has_free_expert_besides(self, reader: VolunteerId, id: EntryId) -> Bool {
  0 <= id < @index.entries.size and any other in @index.experts {
    other != reader
      and not @index.recalled.has(other)
      and (every answer in @index.entries[id].answers { answer.author != other })
      and 0 <= other < @desks.size
      and not @desks[other].holds(id)
  }
}

fn Project.experts_holding(self, id: EntryId) -> List<VolunteerId> {
  @index.experts.filter(expert => @desks[expert].holds(id))
}

pub fn Project.may_be_lent(self, id: EntryId, reader: VolunteerId) -> Bool {
  claim result
    == (@index.refusal(id, reader, :reading) is none
      and (not @index.experts.has(reader) or @has_free_expert_besides(reader, id)))

  routing.may_be_lent(@index, id, @experts_holding(id), reader)
}

// Everyone on the team has been recalled, or has already answered this entry.
spec fn Project.has_nobody_for(self, id: EntryId) -> Bool {
  0 <= id < @index.entries.size and every member in @team {
    @index.recalled.has(member.id)
      or any answer in @index.entries[id].answers { answer.author == member.id }
  }
}

fn Project.readers(self) -> List<VolunteerId> {
  claim every member in @team { result.has(member.id) or @index.experts.has(member.id) }

  @team.filter(it => @policy.experts_read or not @is_expert(it.id)).map(it => it.id)
}

// Where an entry goes, and who may be lent it, don't depend on what the books really say.
pub proof fn routing_is_blind(a: Project, b: Project, id: EntryId, reader: VolunteerId) {
  require identical(a.index, b.index) and identical(a.team, b.team) and identical(a.desks, b.desks)
  require a.policy == b.policy and identical(a.referrals, b.referrals)
  require 0 <= id < a.entry_count()
  claim if a.need_of(id) returns first {
    if b.need_of(id) returns second { first == second }
  }

  claim if a.may_be_lent(id, reader) returns first {
    if b.may_be_lent(id, reader) returns second { first == second }
  }
}

// Whether such a referral would make a difference. One to an expert also jumps the queue.
pub fn Project.can_refer(self, id: EntryId, kind: Kind) -> Bool {
  need_then = @need_given(id, @readers(), kind)
  match kind {
    :reading => need_then == :reader and @need_of(id) != :reader
    :ruling => need_then == :expert and @referrals.get(id) != :ruling
  }
}

// An expert who is partway through reading a line may not rule on it either.
pub fn Project.may_rule(self, expert: VolunteerId, id: EntryId) -> Bool {
  @index.refusal(id, expert, :ruling) is none and not @desks[expert].holds(id)
}

// The first few entries that are waiting for a ruling that this expert may give. The coordinator's
// referrals come first, and then the rest in the order of the books.
pub fn Project.waiting_for(self, expert: VolunteerId, most: Size) -> List<EntryId> {
  // An expert is never told that nothing is waiting when something is.
  claim if most > 0 and result.is_empty() {
    every id in 0..@entry_count() { @need_of(id) != :expert or not @may_rule(expert, id) }
  }

  var queue = @referrals.keys().sorted().filter(id => {
    @referrals.get(id) == :ruling and @need_of(id) == :expert and @may_rule(expert, id)
  })

  readers = @readers()
  has_a_reader = readers.any(id => not @is_expert(id) and not @is_recalled(id))
  for id, entry in @index.entries {
    invariant if queue.is_empty() {
      every earlier in 0..id {
        @need_of(earlier) != :expert or not @may_rule(expert, earlier)
      }
    }

    invariant if queue.is_empty() {
      every other in 0..@entry_count() {
        @referrals.get(other) != :ruling
          or @need_of(other) != :expert
          or not @may_rule(expert, other)
      }
    }

    if queue.size >= most { break }

    // Most entries are published or unread, and only a referral sends those to an expert.
    if entry.is_published() or (has_a_reader and entry.answers.is_empty()) { continue }
    if @need_given(id, readers, @referrals.get(id)) == :expert and @may_rule(expert, id) {
      queue.push_unique(id)
    }
  }

  queue.first_items(most).list()
}

pub fn Project.holders_of(self, page: Int) -> List<VolunteerId> {
  @team.map(it => it.id).filter(id => @desks[id].sheet?.page == page)
}

// An agreed entry can be checked by any expert who didn't read it.
pub fn Project.can_be_checked(self, id: EntryId) -> Bool {
  @index.entries[id].verdict is :agreed(_, _) and routing.has_expert_left(@index, id)
}

// A recalled expert's checks are withdrawn, so they have to be made again.
pub fn Project.spot_checks_due(self) -> Int {
  if @policy.spot_check_percent == 0 { return 0 }
  made = @team.sum(it => if @is_recalled(it.id) { 0 } else { @desks[it.id].spot_checks })
  unchecked = @all_entries().count(id => @can_be_checked(id))
  ((made + unchecked) * @policy.spot_check_percent / 100 - made).clamp(0, unchecked)
}

pub type Outcome = under_way | finished | stuck | out_of_time

pub fn Project.outcome(self) -> Outcome {
  // The parish is never told that it's finished while an entry is missing, or that it has failed
  // when none is.
  claim result == :under_way
    or (result == :finished) == every entry in @index.entries { entry.is_published() }

  // Nor is it told that it's stuck while anyone could still take an entry that's missing.
  claim if result == :stuck {
    every id, entry in @index.entries { entry.is_published() or @has_nobody_for(id) }
  }

  // The parish gives up on the last day and no sooner, and the clock goes no further.
  claim if result == :out_of_time { @day >= last_day }
  claim if result == :under_way { @day < last_day }

  has_work_left = @has_work_left()
  if has_work_left and @day < last_day { return :under_way }
  if @index.published_count() == @entry_count() { return :finished }
  if has_work_left { :out_of_time } else { :stuck }
}

// This is asked on every day of every rehearsal, and the work that's left is mostly at the back.
fn Project.has_work_left(self) -> Bool {
  readers = @readers()
  for id in reverse 0..@entry_count() {
    if @need_given(id, readers, @referrals.get(id)) is :reader | :expert { return true }
  }

  @spot_checks_due() > 0
}

pub fn Project.record(edit self, id: EntryId, author: VolunteerId, kind: Kind, text: Transcript) {
  @index.record(id, author, kind, text)
}

pub fn Project.set_policy(edit self, policy: Policy) {
  claim @policy == policy
  claim adds_no_answer(old @index, @index) and @index.recalled == old @index.recalled

  if policy.strictness != @index.strictness { @index.set_strictness(policy.strictness) }
  @policy = policy
}

pub fn Project.recall(edit self, volunteer: VolunteerId) {
  claim adds_no_answer(old @index, @index)
  claim every other: VolunteerId {
    @index.recalled.has(other) == (other == volunteer or old @index.recalled.has(other))
  }

  claim every id in 0..@entry_count() {
    @index.entries[id].is_published() == stands_without(old @index.entries[id], volunteer)
  }

  if @is_recalled(volunteer) { return }
  @note(:recalled(volunteer, @index.resting_on(volunteer).size))
  @index.recall(volunteer)
  @desks[volunteer].sheet = none
  @desks[volunteer].tests_waiting = 0
}

pub fn Project.plant_tests(edit self, volunteer: VolunteerId) {
  if not @is_recalled(volunteer) { @desks[volunteer].tests_waiting += test_batch }
}

// A promoted reader counts toward both limits.
pub fn Project.places_taken(self, role: Role) -> Int {
  match role {
    :reader => headcount(@team, :reader)
    :expert => @index.experts.size
  }
}

pub fn Project.has_room_for(self, newcomers: Newcomers) -> Bool {
  @places_taken(:reader) + newcomers.readers <= most_readers
    and @places_taken(:expert) + newcomers.experts <= most_experts
}

pub fn Project.can_take_on(self, newcomers: Newcomers) -> Bool {
  claim if result { @day < last_day and @outcome() != :finished }

  // Until the three years are up, a project that's missing an entry is refused only for want of
  // room.
  claim if @day < last_day and any entry in @index.entries { not entry.is_published() } {
    result == @has_room_for(newcomers)
  }

  @has_room_for(newcomers) and @day < last_day and @outcome() != :finished
}

pub fn Project.can_anyone_join(self) -> Bool {
  @can_take_on(Newcomers { readers: 1 }) or @can_take_on(Newcomers { experts: 1 })
}

// Today's work has been done, so a newcomer's first is tomorrow.
pub fn Project.take_on(edit self, newcomers: Newcomers) {
  require @has_room_for(newcomers)
  claim only_adds_people(old self, self)
  claim headcount(@team, :reader) == headcount(old @team, :reader) + newcomers.readers
  claim headcount(@team, :expert) == headcount(old @team, :expert) + newcomers.experts

  first = @team.size
  @enlist(:reader, newcomers.readers)
  @enlist(:expert, newcomers.experts)
  for id in first..@team.size { @note(:joined(id)) }
}

// No answer changes, nor anything that's published, nor anyone's role, skill or luck.
pub spec fn only_adds_people(before: Project, after: Project) -> Bool {
  identical(after.index.entries, before.index.entries)
    and after.index.recalled == before.index.recalled
    and identical(after.parish, before.parish)
    and keeps_everyone(before.team, after.team)
    and (every id in 0..after.team.size {
      after.is_expert(id)
        == if id < before.team.size {
          before.is_expert(id)
        } else {
          after.team[id].joined_as == :expert
        }
    })
    and after.luck == before.luck
    and after.policy == before.policy
    and after.day == before.day
}

// Adds the next people in one of the lines. A volunteer's id is their position on the team.
fn Project.enlist(edit self, role: Role, count: Size) {
  require @places_taken(role) + count <= role.most
  claim only_adds_people(old self, self) and @team.size == old @team.size + count
  claim every kind: Role {
    headcount(@team, kind) == headcount(old @team, kind) + if kind == role { count } else { 0 }
  }

  claim @index.experts.size == old @index.experts.size + if role == :expert { count } else { 0 }

  for _ in 0..count { @enlist_one(role) }
}

fn Project.enlist_one(edit self, role: Role) {
  require @places_taken(role) < role.most

  id = @team.size
  @team.push(Volunteer(@seed, id, role, headcount(@team, role)))
  @desks.push(Desk {})
  if role == :expert { @index.add_expert(id) }
}

pub fn Project.can_promote(self, volunteer: VolunteerId) -> Bool {
  spec is_eligible = not @index.experts.has(volunteer)
    and not @index.recalled.has(volunteer)
    and @index.experts.size < 6
    and @day < last_day
  claim if result { is_eligible and @outcome() != :finished }

  // A project that's missing an entry is refused for no other reason.
  claim if any entry in @index.entries { not entry.is_published() } { result == is_eligible }

  not @is_expert(volunteer)
    and not @is_recalled(volunteer)
    and @can_take_on(Newcomers { experts: 1 })
}

// Today's work has been done, so their first as an expert is tomorrow.
pub fn Project.promote(edit self, reader: VolunteerId) {
  require 0 <= reader < @team.size and not @is_expert(reader) and not @is_recalled(reader)
  require @places_taken(:expert) < most_experts
  claim only_promotes(old self, self, reader)

  // Losing a reader this way never leaves an entry with nobody to take it.
  claim every id in 0..@entry_count() { @has_nobody_for(id) == (old self).has_nobody_for(id) }

  @index.add_expert(reader)
  @desks[reader].sheet = none
  @note(:promoted(reader))
}

// One reader becomes an expert, and gives up the page in hand. No answer changes, nor anything
// that's published, nor anyone's name, skill, luck or record, nor who is next in either line.
pub spec fn only_promotes(before: Project, after: Project, reader: VolunteerId) -> Bool {
  after.index.experts == before.index.experts + [reader]
    and identical(after.index.entries, before.index.entries)
    and after.index.recalled == before.index.recalled
    and identical(after.parish, before.parish)
    and identical(after.team, before.team)
    and after.seed == before.seed
    and after.luck == before.luck
    and after.policy == before.policy
    and after.day == before.day
    and after.desks.size == before.desks.size
    and every id, desk in before.desks {
      identical(after.desks[id], if id == reader { Desk { ..desk, sheet: none } } else { desk })
    }
}
