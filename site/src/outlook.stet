// Keeps the forecast up to date. It's worked out on another core, since it takes a moment.
import worker

import ./console
import ./sim/forecast { Finish, Forecast, forecast_of }
import ./sim/session { Story }

pub data Outlook { story: Story, forecast: Forecast }

pub fn Outlook.finish(self) -> Finish? { @forecast.finish() }

pub var latest: Outlook? = none

// The day's first forecast, against which the day's decisions are measured.
pub var baseline: Outlook? = none

// While the clock runs, a new forecast each week is enough.
live week_or_day = if console.is_running {
  console.session.story.day / 7 * 7
} else {
  console.session.story.day
}

// Whether the coordinator has decided something that the forecast doesn't know of yet.
pub live is_behind = @latest?.story.decisions != console.session.story.decisions

task follow_the_project {
  restart on @week_or_day, @is_behind

  refresh()
}

action refresh() {
  skip if running

  while @latest?.story != console.session.story {
    (story, project) = (console.session.story, console.session.project)
    forecast = await worker.run(() => forecast_of(project)) else forecast_of(project)
    @latest = Outlook { story, forecast }
    if @baseline?.story.day != story.day or @baseline?.story.seed != story.seed {
      @baseline = @latest
    }

    if console.is_running and not @is_behind { return }
  }
}
