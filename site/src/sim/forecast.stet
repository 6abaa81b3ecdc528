// A forecast plays out the rest of the project several times, with the same volunteers and policy
// but other luck. So it's as uncertain as the project is, and doesn't give away what will happen.
import ./parish { entry_count }
import ./project { Outcome, Project }
import ./workday { work_to_the_end }

pub const rehearsal_count = 11

pub data Ending { outcome: Outcome, day: Int, wrong: Int }

pub data Finish { earliest: Int, likeliest: Int, latest: Int, error_percent: F64 }

// A forecast has no finish if the project failed to reach one in any of the rehearsals.
pub type Forecast = finishes(Finish) | never_finishes

pub fn Forecast.finish(self) -> Finish? {
  :finishes(finish) = self else return none
  finish
}

pub fn forecast_of(project: Project) -> Forecast {
  summarize(List.filled_by(rehearsal_count, number => rehearse(copy project, number)))
}

fn rehearse(take project: Project, number: Int) -> Ending {
  // A project's own luck is its seed, which is never negative.
  project.luck = -1 - number
  work_to_the_end(edit project)
  Ending { outcome: project.outcome(), day: project.day, wrong: project.wrong_count() }
}

fn summarize(endings: [Ending]) -> Forecast {
  if endings.any(ending => ending.outcome != :finished) { return :never_finishes }
  days = endings.map(ending => ending.day).sorted()
  wrong = endings.sum(ending => ending.wrong)
  :finishes(Finish {
    earliest: days[0],
    likeliest: days[days.size / 2],
    latest: days[days.size - 1],
    error_percent: 100.0 * F64(wrong) / F64(endings.size * entry_count),
  })
}
