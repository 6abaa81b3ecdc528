// What the coordinator is looking at. None of it affects the project.

pub var page = 12
pub var shows_truth = false

pub fn turn_to(chosen: Int) { @page = chosen }

pub fn show_truth(shows: Bool) { @shows_truth = shows }
