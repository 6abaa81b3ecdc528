// How many more people a project needs in order to meet its goals.
import ./evidence
import ./figures { Figures }
import ./forecast { Forecast, rehearsal_count }
import ./project { Project }
import ./volunteer { Newcomers }

// The fewest people come first, so the first of these that's enough is known to be the best.
const choices: List<Newcomers> = [
  Newcomers { readers: 0, experts: 0 }, Newcomers { readers: 0, experts: 1 },
  Newcomers { readers: 2, experts: 0 }, Newcomers { readers: 2, experts: 1 },
  Newcomers { readers: 4, experts: 0 }, Newcomers { readers: 4, experts: 1 },
  Newcomers { readers: 8, experts: 0 }, Newcomers { readers: 8, experts: 1 },
]

pub fn choices_for(project: Project) -> List<Newcomers> {
  // Nothing is offered that would be refused.
  claim every newcomers in result { project.can_take_on(newcomers) }

  if not project.can_anyone_join() { return [] }
  choices.filter(newcomers => project.has_room_for(newcomers))
}

fn is_enough(forecast: Forecast, figures: Figures) -> Bool {
  forecast.finished == rehearsal_count
    and forecast.finish is some(finish)
    and figures.is_on_time(finish.likeliest)
    and figures.is_on_target(finish.error_percent)
}

pub fn fewest_needed(forecasts: Map<Newcomers, Forecast>, figures: Figures) -> Newcomers? {
  claim (result is none) == every _, forecast in forecasts { not is_enough(forecast, figures) }
  claim if result is some(best) {
    forecasts.get(best) is some(its_forecast)
      and is_enough(its_forecast, figures)
      and every other, forecast in forecasts {
        not is_enough(forecast, figures) or best.count() <= other.count()
      }
  }

  // A parish is never told that a team will do if it failed in any rehearsal, or is forecast to be
  // late or over the error goal.
  claim if result is some(best) {
    forecasts.get(best) is some(forecast)
      and forecast.finished == 11
      and forecast.finish is some(finish)
      and finish.likeliest <= figures.deadline_day()
      and finish.error_percent <= figures.goal_percent()
  }

  forecasts.filter((_, forecast) => is_enough(forecast, figures)).keys().min_by(it => it.count())
}

// The names of the readers who are still at work, though the evidence casts doubt on them.
pub fn doubtful_readers(project: Project) -> List<Text> {
  project.team
    .filter(it => not project.is_expert(it.id) and not project.is_recalled(it.id))
    .filter(it => evidence.casts_doubt_on(project, it.id))
    .map(it => it.name)
}
