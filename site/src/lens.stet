// What the coordinator is looking at. None of it affects the project.
import ./rules/entry { VolunteerId }
import ./rules/index { EntryId }

pub table Screen | label: Str {
  books          | "Books"
  volunteers     | "Volunteers"
  plans          | "Plans"
  index          | "Index"
  journal        | "Journal"
}

pub type Dialog = entry(EntryId) | recall(VolunteerId) | promotion(VolunteerId) | guide | planning

pub var screen = Screen.books
pub var dialog: Dialog? = none
pub var page = 12
pub var shows_truth = false

pub fn show(chosen: Screen) { @screen = chosen }

pub fn turn_to(chosen: Int) { @page = chosen }

pub fn show_truth(shows: Bool) { @shows_truth = shows }

pub fn open(chosen: Dialog) { @dialog = chosen }

pub fn close() { @dialog = none }
