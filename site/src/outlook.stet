// Keeps the gauges' forecast up to date. It's worked out on another core, since it takes a moment.
import worker

import ./console
import ./sim/forecast { Finish, Forecast, forecast_of }
import ./sim/project { Project }
import ./sim/session { Session }
import ./sim/story { Story }

pub data Outlook { run_number: Int, story: Story, forecast: Forecast }

pub fn Outlook.finish(self) -> Finish? { @forecast.finish }

var worked_out: Outlook? = none

// An older forecast stays until the next has come, unless its run has been thrown away.
pub live latest = if @worked_out?.run_number == console.run_number { @worked_out } else { none }

// The forecast on the screen was made in this parish, on a day that this run has been through.
tested claim if @latest is some(shown) {
  shown.story.as_it_opened() == console.session.story.as_it_opened()
    and shown.story.day <= console.session.story.day
    and shown.story.before_todays_decisions().decisions
      == console.session.story.decisions.filter(dated => dated.day < shown.story.day)
}

// The story as it was before today's decisions, which are measured against its forecast.
live morning = console.session.story.before_todays_decisions()

var before_deciding: Outlook? = none

pub live baseline = if is_of_today(@before_deciding) and is_of_today(@latest) {
  @before_deciding
} else {
  none
}

fn is_of_today(outlook: Outlook?) -> Bool {
  outlook?.run_number == console.run_number and outlook?.story.before_todays_decisions() == @morning
}

task look_back {
  run while console.session.story != @morning
  restart on console.run_number, @morning

  (run_number, story) = (console.run_number, copy @morning)
  forecast = await worker.run(() => forecast_after(story)) else forecast_after(story)
  @before_deciding = Outlook { run_number, story, forecast }
}

fn forecast_after(story: Story) -> Forecast { forecast_of(Session(story).project) }

pub live is_current = @latest?.story == console.session.story

// Whether the coordinator has decided something that the forecast doesn't know of yet.
pub live is_behind = @latest?.story.decisions != console.session.story.decisions

// While the days are going by, a new forecast each week is enough.
live is_due = if console.is_ticking and not @is_behind {
  (@latest?.story.day else 0) / 7 != console.session.story.day / 7
} else {
  not @is_current
}

task keep_up {
  run while @is_due
  restart on console.run_number

  loop {
    (run_number, story) = (console.run_number, console.session.story)
    project = console.session.project
    @worked_out = Outlook { run_number, story, forecast: await work_out(project) }
    if not @is_due { return }
  }
}

// If the worker's script can't be loaded, the page does the work itself.
pub fn work_out(project: Project) -> Forecast {
  await worker.run(() => forecast_of(project)) else forecast_of(project)
}
