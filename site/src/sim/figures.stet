// The figures that a project starts from. The defaults are those of a first visit.
import time

import ./calendar { day_of }
import ./parish { Pages }
import ./volunteer { most_experts, most_readers }

const earliest_deadline = time.Date { year: 2027, month: 3, day: 1 }
const latest_deadline = time.Date { year: 2030, month: 1, day: 31 }
const midsummer_eve = time.Date { year: 2027, month: 6, day: 25 }

pub type ReaderCount = Int where 2 <= it <= most_readers, "There can be from 2 to 30 readers."
pub type ExpertCount = Int where 0 <= it <= most_experts, "There can be from 0 to 6 experts."

pub type Deadline = time.Date
  where earliest_deadline <= it <= latest_deadline,
    "Choose a day from 1 March 2027 to 31 January 2030."

pub type Percent = Decimal(1)

pub type ErrorGoal = Percent
  where 0.5 <= it <= 10.0 and it.units % 5 == 0, "The goal can be from 0.5% to 10%, in halves."

pub data Figures {
  pages: Pages = Pages {},
  readers: ReaderCount = 12,
  experts: ExpertCount = 3,
  deadline: Deadline = midsummer_eve,
  error_goal: ErrorGoal = 2.0,
}

pub fn Figures.deadline_day(self) -> Int { day_of(@deadline) }

pub fn Figures.is_due_at_midsummer(self) -> Bool { @deadline == midsummer_eve }

// What the deadline is called within a sentence, and on a chart.
pub fn Figures.deadline_name(self) -> Str {
  if @is_due_at_midsummer() { "Midsummer" } else { "the deadline" }
}

pub fn Figures.deadline_label(self) -> Str {
  if @is_due_at_midsummer() { "Midsummer" } else { "The deadline" }
}

pub fn Figures.goal_percent(self) -> F64 { F64(@error_goal.units) / 10.0 }

// A whole number has no decimals.
pub fn Figures.goal_text(self) -> Text {
  @goal_percent().to_fixed(if @error_goal.units % 10 == 0 { 0 } else { 1 })
}

pub fn Figures.is_on_time(self, day: Int) -> Bool { day <= @deadline_day() }

pub fn Figures.is_accurate_enough(self, wrong: Int) -> Bool {
  wrong * 1000 <= @error_goal.units * @pages.entry_count()
}

// The same test, for a forecast's rate. Every half is exact as a float, so a tie is still a tie.
pub fn Figures.is_on_target(self, error_percent: F64) -> Bool { error_percent <= @goal_percent() }
