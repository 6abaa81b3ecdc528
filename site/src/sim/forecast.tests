import ./policy { Policy }
import ./workday { work_a_day }

fn finish_of(project: Project) -> Finish {
  :finishes(finish) = forecast_of(project) else panic("this project can be finished")
  finish
}

fn ending(day: Int, wrong: Int) -> Ending { Ending { outcome: :finished, day, wrong } }

test "a forecast gives the middle date, the range and the mean error rate" {
  endings = [ending(200, 0), ending(100, 36), ending(110, 18)]
  expect summarize(endings)
    == :finishes(Finish { earliest: 100, likeliest: 110, latest: 200, error_percent: 2.5 })
  expect summarize([ending(100, 0), Ending { outcome: :stuck, day: 90, wrong: 0 }])
    == :never_finishes
}

test "the forecast of a finished project is what happened" {
  var project = Project(1)
  work_to_the_end(edit project)
  finish = finish_of(project)
  expect finish.earliest == project.day and finish.latest == project.day
  expect (finish.error_percent * 7.2).round() == F64(project.wrong_count())
}

test "trusting a third reader is quicker than asking an expert, and lets more errors through" {
  var project = Project(1)
  by_experts = finish_of(project)
  project.set_policy(Policy { route: :third_reader })
  by_readers = finish_of(project)
  expect by_readers.likeliest < by_experts.earliest and by_readers.latest < by_experts.likeliest
  expect by_readers.error_percent > by_experts.error_percent
}

test "recalling the unreliable readers at least halves the error rate" {
  var project = Project(1)
  for _ in 0..40 { work_a_day(edit project) }

  before = finish_of(project)
  for volunteer in project.team.filter(it => it.temperament == :unreliable) {
    project.recall(volunteer.id)
  }

  expect finish_of(project).error_percent * 2.0 < before.error_percent
}

test "a forecast doesn't know the project's own luck, and its rehearsals differ" {
  var project = Project(1)
  for _ in 0..100 { work_a_day(edit project) }

  finish = finish_of(project)
  project.luck = 2
  expect finish_of(project) == finish and finish.earliest < finish.likeliest < finish.latest
}
