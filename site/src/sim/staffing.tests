import time

import ./forecast { forecast_of }
import ./samples { with_only }
import ./session { Session }
import ./story { Story }

fn offered(readers: Int, experts: Int) -> List<(Int, Int)> {
  choices_for(Project(1, figures: Figures { readers, experts }))
    .map(it => (Int(it.readers), Int(it.experts)))
}

test "rows that would pass the limits are left out, and all of them when nobody can join" {
  expect offered(22, 5) == [(0, 0), (0, 1), (2, 0), (2, 1), (4, 0), (4, 1), (8, 0), (8, 1)]
  expect offered(23, 6) == [(0, 0), (2, 0), (4, 0)]
  expect offered(30, 5) == [(0, 0), (0, 1)]
  expect offered(29, 6) == [(0, 0)]
  expect offered(30, 6) == []
  expect choices_for(Session(Story { day: 1000 }).project) == []
  expect choices_for(Session(Story { ..with_only([12]), day: 1095 }).project) == []
}

expect choices.map(it => it.count()) == [0, 1, 2, 3, 4, 5, 8, 9]

test "a forecast is enough only if it's on time, on target, and has every rehearsal finishing" {
  // 13 July and 3.6%, with all finishing. Then 2 November and 3.0%, with one that doesn't.
  sure = forecast_of(Session(Story {}).project)
  risky = forecast_of(Session(with_only([4, 5, 6, 7, 8])).project)
  july = Figures { deadline: time.Date { year: 2027, month: 7, day: 13 }, error_goal: 4.0 }
  expect is_enough(sure, july) and not is_enough(sure, Figures { ..july, error_goal: 3.5 })
  expect not is_enough(sure, Figures { ..july, deadline: july.deadline.with_day(12) })

  easy = Figures { deadline: time.Date { year: 2029, month: 1, day: 1 }, error_goal: 10.0 }
  forecasts = Map.of([(8, sure), (0, risky), (2, sure), (4, sure)], ((readers, forecast)) => {
    (Newcomers { readers }, forecast)
  })

  expect fewest_needed(forecasts, easy) == Newcomers { readers: 2 }
  expect fewest_needed(forecasts, Figures {}) is none and fewest_needed(Map(), easy) is none
}

test "a doubtful reader is named until they're recalled" {
  var session = Session(Story {})
  expect doubtful_readers(session.project) == ["Cecilia Holm", "Joakim Dahl"]
  session.decide(:recall(2))
  expect doubtful_readers(session.project) == ["Joakim Dahl"]
}
