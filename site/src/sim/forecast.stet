// A forecast plays out the rest of the project several times, with the same volunteers and policy
// but other luck. So it's as uncertain as the project is, and doesn't give away what will happen.
import ./project { Outcome, Project }
import ./truth
import ./workday { work_to_the_end }

pub const rehearsal_count = 11

pub data Ending { outcome: Outcome, day: Int, wrong: Int }

pub data Finish { earliest: Int, likeliest: Int, latest: Int, error_percent: F64 }

// `finished` is how many of the rehearsals finish.
pub type Forecast { pub readonly finished: Int, pub readonly finish: Finish? }
  claim 0 <= @finished <= rehearsal_count
  // There's a date exactly when more of them finish than don't.
  claim (@finish is not none) == (@finished > rehearsal_count - @finished)

// What to say beside the forecast. An earlier date is still on the screen for a moment after the
// project has ended, and keeps its warning for that long.
pub fn Forecast.warning(self, outcome: Outcome) -> Text? {
  claim if @finish is not none or outcome == :under_way {
    (result is not none) == (@finished < rehearsal_count)
  } else {
    result is none
  }

  if @finished == rehearsal_count or (outcome != :under_way and @finish is none) { return none }
  odds_text(@finished)
}

pub fn odds_text(finished: Int) -> Text { "{finished} of {rehearsal_count} rehearsals finish" }

pub fn forecast_of(project: Project) -> Forecast {
  endings = List.filled_by(rehearsal_count, number => rehearse(copy project, number))
  summarize(endings, project.entry_count())
}

fn rehearse(take project: Project, number: Int) -> Ending {
  // A project's own luck is its seed, which is never negative.
  project.luck = -1 - number
  work_to_the_end(edit project)
  Ending { outcome: project.outcome(), day: project.day, wrong: truth.wrong_count(project) }
}

fn summarize(endings: [Ending], entry_count: Int) -> Forecast {
  require endings.size == rehearsal_count
  claim result.finished == endings.count(ending => ending.outcome == :finished)

  finished = endings.filter(ending => ending.outcome == :finished)

  // A rehearsal that fails counts as later than any that finishes, so this is the middle of all.
  middle = rehearsal_count / 2
  if finished.size <= middle { return Forecast { finished: finished.size, finish: none } }
  days = finished.map(ending => ending.day).sorted()
  wrong = finished.sum(ending => ending.wrong)
  finish = Finish {
    earliest: days[0],
    likeliest: days[middle],
    latest: days[days.size - 1],
    error_percent: 100.0 * F64(wrong) / F64(finished.size * entry_count),
  }

  Forecast { finished: finished.size, finish }
}
