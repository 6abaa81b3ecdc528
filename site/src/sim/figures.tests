import ./calendar { day_text, last_day }

expect Figures {}.deadline_day() == 144 and day_text(144) == "25 June"
expect Figures { deadline: latest_deadline }.deadline_day() == last_day
expect Figures {}.is_on_time(144) and not Figures {}.is_on_time(145)
expect Figures {}.is_accurate_enough(14) and not Figures {}.is_accurate_enough(15)
expect Figures {}.goal_text() == "2" and Figures { error_goal: 0.5 }.goal_text() == "0.5"

test "only 25 June 2027 is Midsummer" {
  expect Figures {}.deadline_name() == "Midsummer"
  deadline =
    each(time.Date { year: 2027, month: 6, day: 24 }, time.Date { year: 2028, month: 6, day: 25 })
  expect Figures { deadline }.deadline_name() == "the deadline"
}

test "three wrong entries in three hundred meet a goal of 1%, and four don't" {
  figures = Figures { pages: Pages { births: 0, marriages: 25 }, error_goal: 1.0 }
  expect figures.is_accurate_enough(3) and not figures.is_accurate_enough(4)
}

test "a count and a rate get the same verdict, on either side of every goal" {
  for halves in 1..=20 {
    for pages in 1..=160 {
      figures = Figures {
        pages: Pages { births: pages / 2, marriages: pages - pages / 2 },
        error_goal: Percent.units(5 * halves),
      }

      most = halves * 12 * pages / 200
      for wrong in [most, most + 1] {
        rate = 100.0 * F64(11 * wrong) / F64(11 * 12 * pages)
        expect figures.is_accurate_enough(wrong) == (wrong == most)
        expect figures.is_on_target(rate) == (wrong == most)
      }
    }
  }
}
