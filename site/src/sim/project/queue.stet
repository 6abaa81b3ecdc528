// What there is for the experts to do: the rulings that wait, and the spot checks that are due.
part of project

// The first few entries that are waiting for a ruling that this expert may give. The coordinator's
// referrals come first, and then the rest in the order of the books.
pub fn Project.waiting_for(self, expert: VolunteerId, most: Size) -> List<EntryId> {
  // An expert is never told that nothing is waiting when something is.
  claim if most > 0 and result.is_empty() {
    every id in 0..@entry_count() { @need_of(id) != :expert or not @may_rule(expert, id) }
  }

  var queue = @referrals.keys().sorted().filter(id => {
    @referrals.get(id) == :ruling and @need_of(id) == :expert and @may_rule(expert, id)
  })

  borrowers = @borrowers()
  has_a_reader = borrowers.any(id => not @is_expert(id) and not @is_recalled(id))
  for id, entry in @index.entries {
    invariant if queue.is_empty() {
      every earlier in 0..id {
        @need_of(earlier) != :expert or not @may_rule(expert, earlier)
      }
    }

    invariant if queue.is_empty() {
      every other in 0..@entry_count() {
        @referrals.get(other) != :ruling
          or @need_of(other) != :expert
          or not @may_rule(expert, other)
      }
    }

    if queue.size >= most { break }

    // Most entries are published or unread, and only a referral sends those to an expert.
    if entry.is_published() or (has_a_reader and entry.answers.is_empty()) { continue }
    if @need_given(id, borrowers, @referrals.get(id)) == :expert and @may_rule(expert, id) {
      queue.push_unique(id)
    }
  }

  queue.first_items(most).list()
}

// An agreed entry can be checked by any expert who didn't read it.
pub fn Project.can_be_checked(self, id: EntryId) -> Bool {
  @index.entries[id].verdict is :agreed(_, _) and routing.has_expert_left(@index, id)
}

// A recalled expert's checks are withdrawn, so they have to be made again.
pub fn Project.spot_checks_due(self) -> Int {
  if @policy.spot_check_percent == 0 { return 0 }
  made = @team.sum(it => if @is_recalled(it.id) { 0 } else { @desks[it.id].spot_checks })
  unchecked = @all_entries().count(id => @can_be_checked(id))
  ((made + unchecked) * @policy.spot_check_percent / 100 - made).clamp(0, unchecked)
}
