import ./calendar { day_text }
import ./figures { Figures }
import ./parish { Pages }
import ./policy { Policy }
import ./staffing { choices_for }
import ./workday { work_a_day }

fn finish_of(project: Project) -> Finish {
  forecast_of(project).finish else panic("this project can be finished")
}

fn ending(day: Int, wrong: Int) -> Ending { Ending { outcome: :finished, day, wrong } }

// The rest of the eleven fail, both sooner and later than any of these, and with more errors.
fn forecast_if_only(finished: [Ending]) -> Forecast {
  failures = [
    Ending { outcome: :stuck, day: 90, wrong: 500 },
    Ending { outcome: :out_of_time, day: 1095, wrong: 500 },
  ]
  summarize(List.filled_by(11 - finished.size, at => failures[at % 2]) + finished, 720)
}

test "a forecast gives the middle date, the range and the mean error rate" {
  days = [200, 100, 110, 190, 101, 102, 180, 170, 103, 160, 104]
  endings = days.map(day => ending(day, if day == 200 { 198 } else { 0 }))
  expect summarize(endings, 720).finish
    == Finish { earliest: 100, likeliest: 110, latest: 200, error_percent: 2.5 }
}

test "the date is the sixth earliest, and rehearsals that fail have no part in the figures" {
  endings = [170, 100, 160, 110, 150, 120, 140, 130].map(day => ending(day, 18))
  expect forecast_if_only(endings).finish
    == Finish { earliest: 100, likeliest: 150, latest: 170, error_percent: 2.5 }
  expect forecast_if_only(endings[..6]).finish?.likeliest == 170
  expect forecast_if_only(endings[..5]).finish is none and forecast_if_only([]).finish is none
}

test "a forecast warns if any rehearsal fails, but after the end only beside a date" {
  forecasts = [0, 5, 6, 11].map(count => forecast_if_only(List.filled(count, ending(100, 0))))
  expect forecasts.map(it => it.warning(:under_way) else "")
    == ["0 of 11 rehearsals finish", "5 of 11 rehearsals finish", "6 of 11 rehearsals finish", ""]
  ended = each(Outcome.finished, Outcome.stuck, Outcome.out_of_time)
  expect forecasts.map(it => it.warning(ended) else "") == ["", "", "6 of 11 rehearsals finish", ""]
}

test "the forecast of a finished project is what happened" {
  var project = Project(1)
  work_to_the_end(edit project)
  finish = finish_of(project)
  expect finish.earliest == project.day and finish.latest == project.day
  expect (finish.error_percent * 7.2).round() == F64(truth.wrong_count(project))
}

test "trusting a third reader is quicker than asking an expert, and lets more errors through" {
  var project = Project(1)
  by_experts = finish_of(project)
  project.set_policy(Policy { route: :third_reader })
  by_readers = finish_of(project)
  expect by_readers.likeliest < by_experts.earliest and by_readers.latest < by_experts.likeliest
  expect by_readers.error_percent > by_experts.error_percent
}

test "recalling the unreliable readers at least halves the error rate" {
  var project = Project(1)
  for _ in 0..40 { work_a_day(edit project) }

  before = finish_of(project)
  for volunteer in project.team.filter(it => it.temperament == :unreliable) {
    project.recall(volunteer.id)
  }

  expect finish_of(project).error_percent * 2.0 < before.error_percent
}

test "a forecast doesn't know the project's own luck, and its rehearsals differ" {
  var project = Project(1)
  for _ in 0..100 { work_a_day(edit project) }

  finish = finish_of(project)
  project.luck = 2
  expect finish_of(project) == finish and finish.earliest < finish.likeliest < finish.latest
}

// The time limit is the point of this test, which should take about two seconds.
test "the largest books with too few experts have all their newcomers forecast in good time" {
  set_time_limit(30s)
  figures = Figures { pages: Pages { births: 80, marriages: 80 }, readers: 22, experts: 1 }
  project = Project(1, figures: figures)
  forecasts = choices_for(project).map(newcomers => {
    var larger = copy project
    larger.take_on(newcomers)
    forecast_of(larger)
  })

  expect forecasts.size == 8 and forecasts[..2].map(it => it.finished) == [0, 11]
  finish = forecasts[1].finish else panic("one more expert is enough")
  expect day_text(finish.likeliest) == "24 November 2028"
    and finish.error_percent.to_fixed(1) == "3.9"
}
