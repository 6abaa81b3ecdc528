// The whole index. Nothing outside this file can change an entry in it, so its claims hold whatever
// the volunteers and the coordinator do.
import ./entry { Answer, Entry, Kind, VolunteerId, meets_test }
import ./spelling { Strictness }
import ./transcript { Transcript }

pub type EntryId = Int

pub type Refusal = recalled | not_an_expert | has_answered

pub type Index {
  pub readonly entries: List<Entry>,
  pub readonly experts: List<VolunteerId>,
  pub readonly recalled: List<VolunteerId>,
  pub readonly strictness: Strictness,
}
  claim every entry in @entries { entry.strictness == @strictness }
  // Only experts rule, and the answers that are withdrawn are those of the recalled.
  claim every entry in @entries {
    every answer in entry.answers {
      (answer.kind == :reading or @experts.has(answer.author))
        and answer.is_withdrawn == @recalled.has(answer.author)
    }
  }
  claim every method { keeps_the_record(old self, self) }
  claim every method except [add_expert] { @experts == old @experts }

// No answer is lost, no recall is undone, and an expert stays an expert.
pub spec fn keeps_the_record(before: Index, after: Index) -> Bool {
  keeps_every_answer(before.entries, after.entries)
    and (every expert in before.experts { after.experts.has(expert) })
    and every volunteer in before.recalled { after.recalled.has(volunteer) }
}

// No answer is ever removed, respelled or credited to somebody else.
spec fn keeps_every_answer(before: [Entry], after: [Entry]) -> Bool {
  before.size == after.size and every id in 0..before.size {
    before[id].answers.size <= after[id].answers.size and every at in 0..before[id].answers.size {
      is_same_answer(before[id].answers[at], after[id].answers[at])
    }
  }
}

spec fn is_same_answer(a: Answer, b: Answer) -> Bool {
  a.author == b.author and a.kind == b.kind and a.text == b.text
}

pub spec fn adds_no_answer(before: Index, after: Index) -> Bool {
  before.entries.size == after.entries.size and every id in 0..before.entries.size {
    after.entries[id].answers.size == before.entries[id].answers.size
  }
}

pub fn Index.new(size: Size, experts: [VolunteerId], strictness: Strictness) -> Index {
  claim result.entries.size == size and every entry in result.entries { entry.answers.is_empty() }
  claim result.experts == experts and result.recalled.is_empty() and result.strictness == strictness

  Index {
    entries: List.filled(size, Entry(strictness)),
    experts: experts.list(),
    recalled: [],
    strictness,
  }
}

// Why this volunteer may not give this kind of answer to the entry, or none if they may.
pub fn Index.refusal(self, id: EntryId, author: VolunteerId, kind: Kind) -> Refusal? {
  require 0 <= id < @entries.size
  claim (result is none)
    == (not @recalled.has(author)
      and (kind == :reading or @experts.has(author))
      and every answer in @entries[id].answers { answer.author != author })

  if @recalled.has(author) { return :recalled }
  if kind == :ruling and not @experts.has(author) { return :not_an_expert }
  if @entries[id].has_answer_from(author) { return :has_answered }
  none
}

pub fn Index.record(edit self, id: EntryId, author: VolunteerId, kind: Kind, text: Transcript) {
  require 0 <= id < @entries.size
  spec answers = old @entries[id].answers
  claim succeeds
    == (not @recalled.has(author)
      and (kind == :reading or @experts.has(author))
      and every answer in answers { answer.author != author })
  claim if fails { identical(self, old self) }
  claim if succeeds {
    @entries[id].answers == answers + [Answer { author, kind, text }]
  }

  claim every other in 0..@entries.size { other == id or @entries[other] == old @entries[other] }
  claim @recalled == old @recalled and @strictness == old @strictness

  // One more answer never takes an entry out of the published index.
  claim if old @entries[id].is_published() { @entries[id].is_published() }

  if @refusal(id, author, kind) is some(refusal) { fail refusal }
  @entries[id].add(Answer { author, kind, text })
}

// Whether the entry would meet the test had this volunteer never touched it.
pub spec fn stands_without(entry: Entry, volunteer: VolunteerId) -> Bool {
  meets_test(entry.answers.filter(answer => answer.author != volunteer), entry.strictness)
}

// The published entries that recalling this volunteer would reopen.
pub fn Index.resting_on(self, volunteer: VolunteerId) -> List<EntryId> {
  claim every id: Int {
    result.has(id)
      == (0 <= id < @entries.size
        and @entries[id].is_published()
        and not stands_without(@entries[id], volunteer))
  }

  // The page shows how many there are, so none may be listed twice.
  claim result.size
    == @entries.count(entry => entry.is_published() and not stands_without(entry, volunteer))

  var resting = List<EntryId>()
  for id, entry in @entries {
    if entry.is_published() and not survives_recall(entry, volunteer) { resting.push(id) }
  }

  resting
}

fn survives_recall(take entry: Entry, volunteer: VolunteerId) -> Bool {
  claim result == stands_without(old entry, volunteer)

  entry.withdraw(volunteer)
  entry.is_published()
}

// Withdraws all of a volunteer's work, and refuses any more of it.
pub fn Index.recall(edit self, volunteer: VolunteerId) {
  claim every id in 0..@entries.size {
    @entries[id].is_published() == stands_without(old @entries[id], volunteer)
  }

  // A recall never publishes anything.
  claim every id in 0..@entries.size {
    if @entries[id].is_published() { old @entries[id].is_published() }
  }

  claim every other: VolunteerId {
    @recalled.has(other) == (other == volunteer or old @recalled.has(other))
  }

  claim adds_no_answer(old self, self) and @strictness == old @strictness

  @recalled.push_unique(volunteer)
  for edit entry in @entries { entry.withdraw(volunteer) }
}

pub fn Index.add_expert(edit self, volunteer: VolunteerId) {
  claim identical(self, Index { ..old self, experts: @experts })
  claim @experts == old @experts + [volunteer]

  @experts.push(volunteer)
}

// Judges every entry again, including those that are already published.
pub fn Index.set_strictness(edit self, strictness: Strictness) {
  claim @strictness == strictness
  claim adds_no_answer(old self, self) and @recalled == old @recalled

  @strictness = strictness
  for edit entry in @entries { entry.set_strictness(strictness) }
}

pub fn Index.published_count(self) -> Int {
  claim result == @entries.count(entry => meets_test(entry.answers, entry.strictness))

  @entries.count(entry => entry.is_published())
}
