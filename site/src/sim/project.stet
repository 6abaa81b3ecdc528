// The state of the project on one day, and what can be worked out from it.
import random

import ../rules/entry { Kind, VolunteerId }
import ../rules/index { EntryId, Index }
import ../rules/routing { Need, Options }
import ../rules/transcript { Transcript, agree }
import ./parish { Parish, entry_count }
import ./policy { Policy }
import ./volunteer { Volunteer, invent_team }

// The parish gives up after three years.
pub const last_day = 1095

// The lines of one page that a volunteer has been asked to read. None of them reaches the index
// until the whole sheet is handed in.
pub data Sheet {
  page: Int,
  entries: List<EntryId>,
  last_touched: Int,
  lines_done: Int = 0,
  is_abandoned: Bool = false,
}

// What one volunteer has in hand, and has done so far.
pub data Desk { sheet: Sheet? = none, lines_read: Int = 0, pages_lost: Int = 0 }

pub type Event =
  | handed_in(by: VolunteerId, page: Int, lines: Int, disputes: Int)
  | taken_back(from: VolunteerId, page: Int, silent_days: Int)
  | settled(by: VolunteerId, entry: EntryId)
  | recalled(volunteer: VolunteerId, reopened: Int)

pub data Note { day: Int, event: Event }

pub data Project {
  parish: Frozen<Parish>,
  team: List<Volunteer>,
  index: Index,
  desks: List<Desk>,
  // Everything that's left to chance follows from this number.
  luck: Int,
  policy: Policy = Policy {},
  day: Int = 0,
  referrals: Map<EntryId, Kind> = Map(),
  journal: List<Note> = [],
}

pub fn Project.new(seed: Int) -> Project {
  var rng = random.stream(seed, 1)
  team = invent_team(edit rng)
  experts = team.filter(it => it.is_expert()).map(it => it.id)
  Project {
    parish: Frozen.of(Parish(seed)),
    index: Index(entry_count, experts, Policy {}.strictness),
    desks: List.filled(team.size, Desk {}),
    team,
    luck: seed,
  }
}

pub fn Project.note(edit self, event: Event) { @journal.push(Note { day: @day, event }) }

pub fn Project.is_recalled(self, volunteer: VolunteerId) -> Bool { @index.recalled.has(volunteer) }

// What each entry is waiting for.
pub fn Project.needs(self) -> List<Need> {
  readers = @team.filter(it => @policy.experts_read or not it.is_expert()).map(it => it.id)
  List.filled_by(entry_count, id => {
    options = Options { route: @policy.route, readers, referral: @referrals.get(id) }
    routing.need_of(@index, id, options)
  })
}

pub fn Desk.holds(self, id: EntryId) -> Bool { @sheet is some(sheet) and sheet.entries.has(id) }

pub type Outcome = under_way | finished | stuck | out_of_time

pub fn Project.outcome(self) -> Outcome {
  needs = @needs()
  if needs.any(need => need is :reader | :expert) {
    return if @day < last_day { :under_way } else { :out_of_time }
  }

  if needs.has(:nobody_left) { :stuck } else { :finished }
}

// A variant spelling is never counted as a mistake, however strictly readings are compared.
pub fn is_right(text: Transcript, truth: Transcript) -> Bool { agree(text, truth, :known_variants) }

// Whether the entry is published and differs from the book. No real coordinator could know this.
pub fn Project.is_wrong(self, id: EntryId) -> Bool {
  @index.entries[id].published_texts().any(text => not is_right(text, @parish.lines[id].truth))
}

pub fn Project.wrong_count(self) -> Int {
  var wrong = 0
  for id in 0..entry_count {
    if @is_wrong(id) { wrong += 1 }
  }

  wrong
}

pub fn Project.set_policy(edit self, policy: Policy) {
  if policy.strictness != @index.strictness { @index.set_strictness(policy.strictness) }
  @policy = policy
}

pub fn Project.recall(edit self, volunteer: VolunteerId) {
  if @is_recalled(volunteer) { return }
  @note(:recalled(volunteer, @index.resting_on(volunteer).size))
  @index.recall(volunteer)
  @desks[volunteer].sheet = none
}
