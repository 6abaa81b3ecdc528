// What each entry is waiting for, and who may take it. rules/routing.stet decides, from the facts
// that are gathered here.
part of project

pub fn Project.needs(self) -> List<Need> {
  borrowers = @borrowers()
  List.filled_by(@entry_count(), id => @need_given(id, borrowers, @referrals.get(id)))
}

pub fn Project.need_of(self, id: EntryId) -> Need {
  @need_given(id, @borrowers(), @referrals.get(id))
}

fn Project.need_given(self, id: EntryId, borrowers: [VolunteerId], referral: Kind?) -> Need {
  proved require borrowers == @borrowers()
  claim if result == :nothing { @index.entries[id].is_published() }
  claim (result == :nobody_left) == (not @index.entries[id].is_published() and @has_nobody_for(id))

  // An entry waits for a reader only if one has it in hand, or may be lent it.
  claim if result == :reader {
    any member in @team {
      @index.refusal(id, member.id, :reading) is none
        and (not @is_expert(member.id)
          or @desks[member.id].holds(id)
          or (@policy.experts_read and @has_free_expert_besides(member.id, id)))
    }
  }

  // This is only for speed. Most entries are soon published, and it saves finding who holds each.
  // `routing.need_of` is proved to give the same answer.
  if referral is none and @index.entries[id].is_published() { return :nothing }

  // Every expert is one of the team.
  prove every expert in @index.experts { @team[expert].id == expert }
  holders = @experts_holding(id)
  prove every holder in holders { @team[holder].id == holder and @desks[holder].holds(id) }
  prove every borrower in borrowers {
    0 <= borrower < @team.size
      and @team[borrower].id == borrower
      and (@policy.experts_read or not @is_expert(borrower))
  }

  routing.need_of(@index, id, Options { route: @policy.route, borrowers, referral, holders })
}

// Whether such a referral would make a difference. One to an expert also jumps the queue.
pub fn Project.can_refer(self, id: EntryId, kind: Kind) -> Bool {
  need_then = @need_given(id, @borrowers(), kind)
  match kind {
    :reading => need_then == :reader and @need_of(id) != :reader
    :ruling => need_then == :expert and @referrals.get(id) != :ruling
  }
}

pub fn Project.may_be_lent(self, id: EntryId, reader: VolunteerId) -> Bool {
  claim result
    == (@index.refusal(id, reader, :reading) is none
      and (not @index.experts.has(reader) or @has_free_expert_besides(reader, id)))

  routing.may_be_lent(@index, id, @experts_holding(id), reader)
}

pub fn Project.may_rule(self, expert: VolunteerId, id: EntryId) -> Bool {
  routing.may_rule(@index, id, expert, @desks[expert].holds(id))
}

// Those who are lent lines to read: the readers, and the experts too if they read when idle. The
// recalled are listed, and the index refuses them.
fn Project.borrowers(self) -> List<VolunteerId> {
  claim every member in @team { result.has(member.id) or @index.experts.has(member.id) }

  @team.filter(it => @policy.experts_read or not @is_expert(it.id)).map(it => it.id)
}

fn Project.experts_holding(self, id: EntryId) -> List<VolunteerId> {
  @index.experts.filter(expert => @desks[expert].holds(id))
}

// Another expert, who isn't recalled, has neither answered this entry nor has it in hand.
pub spec fn Project.has_free_expert_besides(self, reader: VolunteerId, id: EntryId) -> Bool {
  0 <= id < @index.entries.size and any other in @index.experts {
    other != reader
      and not @index.recalled.has(other)
      and (every answer in @index.entries[id].answers { answer.author != other })
      and 0 <= other < @desks.size
      and not @desks[other].holds(id)
  }
}

// Everyone on the team has been recalled, or has already answered this entry.
spec fn Project.has_nobody_for(self, id: EntryId) -> Bool {
  0 <= id < @index.entries.size and every member in @team {
    @index.recalled.has(member.id)
      or any answer in @index.entries[id].answers { answer.author == member.id }
  }
}

// Where an entry goes, and who may be lent it, don't depend on what the books really say.
pub proof fn routing_is_blind(a: Project, b: Project, id: EntryId, reader: VolunteerId) {
  require identical(a.index, b.index) and identical(a.team, b.team) and identical(a.desks, b.desks)
  require a.policy == b.policy and identical(a.referrals, b.referrals)
  require 0 <= id < a.entry_count()
  claim if a.need_of(id) returns first {
    if b.need_of(id) returns second { first == second }
  }

  claim if a.may_be_lent(id, reader) returns first {
    if b.may_be_lent(id, reader) returns second { first == second }
  }
}
