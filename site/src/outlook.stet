// Keeps the forecast up to date. It's worked out on another core, since it takes a moment.
import worker

import ./console
import ./sim/forecast { Finish, Forecast, forecast_of }
import ./sim/project { Project }
import ./sim/session { Story }

pub data Outlook { story: Story, forecast: Forecast }

pub fn Outlook.finish(self) -> Finish? { @forecast.finish() }

pub var latest: Outlook? = none

var before_deciding: Outlook? = none

// The forecast from before today's decisions, against which they're measured.
pub live baseline = if is_same_day(@before_deciding, @latest) { @before_deciding } else { none }

fn is_same_day(a: Outlook?, b: Outlook?) -> Bool {
  a?.story.day == b?.story.day and a?.story.seed == b?.story.seed
}

pub live is_current = @latest?.story == console.session.story

// Whether the coordinator has decided something that the forecast doesn't know of yet.
pub live is_behind = @latest?.story.seed != console.session.story.seed
  or @latest?.story.decisions != console.session.story.decisions

// While the days are going by, a new forecast each week is enough.
live is_due = if console.is_ticking and not @is_behind {
  (@latest?.story.day else 0) / 7 != console.session.story.day / 7
} else {
  not @is_current
}

task keep_up {
  run while @is_due

  loop {
    (story, project) = (console.session.story, console.session.project)
    @latest = Outlook { story, forecast: await work_out(project) }
    if not story.has_decisions_today() { @before_deciding = @latest }
    if not @is_due { return }
  }
}

// If the worker's script can't be loaded, the page does the work itself.
pub fn work_out(project: Project) -> Forecast {
  await worker.run(() => forecast_of(project)) else forecast_of(project)
}
