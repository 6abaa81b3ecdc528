// Whether the project has ended, and how.
part of project

pub type Outcome = under_way | finished | stuck | out_of_time

pub fn Project.outcome(self) -> Outcome {
  // The parish is never told that it's finished while an entry is missing, or that it has failed
  // when none is.
  claim result == :under_way
    or (result == :finished) == every entry in @index.entries { entry.is_published() }

  // Nor is it told that it's stuck while anyone could still take an entry that's missing.
  claim if result == :stuck {
    every id, entry in @index.entries { entry.is_published() or @has_nobody_for(id) }
  }

  // The parish gives up on the last day and no sooner, and the clock goes no further.
  claim if result == :out_of_time { @day >= last_day }
  claim if result == :under_way { @day < last_day }

  has_work_left = @has_work_left()
  if has_work_left and @day < last_day { return :under_way }
  if @index.published_count() == @entry_count() { return :finished }
  if has_work_left { :out_of_time } else { :stuck }
}

// This is asked on every day of every rehearsal, and the work that's left is mostly at the back.
fn Project.has_work_left(self) -> Bool {
  borrowers = @borrowers()
  for id in reverse 0..@entry_count() {
    if @need_given(id, borrowers, @referrals.get(id)) is :reader | :expert { return true }
  }

  @spot_checks_due() > 0
}
