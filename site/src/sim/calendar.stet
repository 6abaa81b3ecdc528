// The project's days as dates.
import time

const first_date = time.Date { year: 2027, month: 2, day: 1 }

// The parish gives up after three years.
pub const last_day = 1095

pub fn day_of(date: time.Date) -> Int { time.days_between(first_date, date) }

pub fn date_of(day: Int) -> time.Date {
  first_date.plus_days(day) else panic("a project's days are within a few years of its start")
}

pub fn month_of(day: Int) -> Text { time.month_names[date_of(day).month - 1] }

// The year is left out while it's the one that the project began in.
pub fn day_text(day: Int) -> Text {
  date = date_of(day)
  if date.year == first_date.year {
    "{date.day} {month_of(day)}"
  } else {
    "{date.day} {month_of(day)} {date.year}"
  }
}

expect day_text(0) == "1 February" and day_text(144) == "25 June"
expect day_text(365) == "1 February 2028"
