// How the team changes: people join, and readers are made experts.
part of project

// A promoted reader counts toward both limits.
pub fn Project.places_taken(self, role: Role) -> Int {
  match role {
    :reader => headcount(@team, :reader)
    :expert => @index.experts.size
  }
}

pub fn Project.has_room_for(self, newcomers: Newcomers) -> Bool {
  @places_taken(:reader) + newcomers.readers <= most_readers
    and @places_taken(:expert) + newcomers.experts <= most_experts
}

pub fn Project.can_take_on(self, newcomers: Newcomers) -> Bool {
  claim if result { @day < last_day and @outcome() != :finished }

  // Until the three years are up, a project that's missing an entry is refused only for want of
  // room.
  claim if @day < last_day and any entry in @index.entries { not entry.is_published() } {
    result == @has_room_for(newcomers)
  }

  @has_room_for(newcomers) and @day < last_day and @outcome() != :finished
}

pub fn Project.can_anyone_join(self) -> Bool {
  @can_take_on(Newcomers { readers: 1 }) or @can_take_on(Newcomers { experts: 1 })
}

// Today's work has been done, so a newcomer's first is tomorrow.
pub fn Project.take_on(edit self, newcomers: Newcomers) {
  require @has_room_for(newcomers)
  claim only_adds_people(old self, self)
  claim headcount(@team, :reader) == headcount(old @team, :reader) + newcomers.readers
  claim headcount(@team, :expert) == headcount(old @team, :expert) + newcomers.experts

  first = @team.size
  @enlist(:reader, newcomers.readers)
  @enlist(:expert, newcomers.experts)
  for id in first..@team.size { @note(:joined(id)) }
}

// No answer changes, nor anything that's published, nor anyone's role, skill or luck.
pub spec fn only_adds_people(before: Project, after: Project) -> Bool {
  identical(after.index.entries, before.index.entries)
    and after.index.recalled == before.index.recalled
    and identical(after.parish, before.parish)
    and keeps_everyone(before.team, after.team)
    and (every id in 0..after.team.size {
      after.is_expert(id)
        == if id < before.team.size {
          before.is_expert(id)
        } else {
          after.team[id].joined_as == :expert
        }
    })
    and after.luck == before.luck
    and after.policy == before.policy
    and after.day == before.day
}

// Adds the next people on one of the waiting lists. A volunteer's id is their position on the team.
fn Project.enlist(edit self, role: Role, count: Size) {
  require @places_taken(role) + count <= role.most
  claim only_adds_people(old self, self) and @team.size == old @team.size + count
  claim every kind: Role {
    headcount(@team, kind) == headcount(old @team, kind) + if kind == role { count } else { 0 }
  }

  claim @index.experts.size == old @index.experts.size + if role == :expert { count } else { 0 }

  for _ in 0..count { @enlist_one(role) }
}

fn Project.enlist_one(edit self, role: Role) {
  require @places_taken(role) < role.most

  id = @team.size
  @team.push(Volunteer(@seed, id, role, headcount(@team, role)))
  @desks.push(Desk {})
  if role == :expert { @index.add_expert(id) }
}

pub fn Project.can_promote(self, volunteer: VolunteerId) -> Bool {
  spec is_eligible = not @index.experts.has(volunteer)
    and not @index.recalled.has(volunteer)
    and @index.experts.size < 6
    and @day < last_day
  claim if result { is_eligible and @outcome() != :finished }

  // A project that's missing an entry is refused for no other reason.
  claim if any entry in @index.entries { not entry.is_published() } { result == is_eligible }

  not @is_expert(volunteer)
    and not @is_recalled(volunteer)
    and @can_take_on(Newcomers { experts: 1 })
}

// Today's work has been done, so their first as an expert is tomorrow.
pub fn Project.promote(edit self, reader: VolunteerId) {
  require 0 <= reader < @team.size and not @is_expert(reader) and not @is_recalled(reader)
  require @places_taken(:expert) < most_experts
  claim only_promotes(old self, self, reader)

  // Losing a reader this way never leaves an entry with nobody to take it.
  claim every id in 0..@entry_count() { @has_nobody_for(id) == (old self).has_nobody_for(id) }

  @index.add_expert(reader)
  @desks[reader].sheet = none
  @note(:promoted(reader))
}

// One reader becomes an expert, and gives up the page in hand. No answer changes, nor anything
// that's published, nor anyone's name, skill, luck or record, nor who is next on either waiting
// list.
pub spec fn only_promotes(before: Project, after: Project, reader: VolunteerId) -> Bool {
  after.index.experts == before.index.experts + [reader]
    and identical(after.index.entries, before.index.entries)
    and after.index.recalled == before.index.recalled
    and identical(after.parish, before.parish)
    and identical(after.team, before.team)
    and after.seed == before.seed
    and after.luck == before.luck
    and after.policy == before.policy
    and after.day == before.day
    and after.desks.size == before.desks.size
    and every id, desk in before.desks {
      identical(after.desks[id], if id == reader { Desk { ..desk, sheet: none } } else { desk })
    }
}
