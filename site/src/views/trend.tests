import ../sim/calendar { day_text }

// The latest finish is day 200, so the chart is 210 days wide.
const finish = Finish { earliest: 105, likeliest: 147, latest: 200, error_percent: 1.0 }

fn sample() -> Trend {
  Trend { values: [none, 2.0, 8.0], top: 8.0, top_label: "8%", finish, final_value: 4.0 }
}

expect sample().past() == "0.5,75.0 1.0,0.0"
expect sample().future([105, 147]) == "1.0,0.0 50.0,50.0 70.0,50.0"
expect Trend { ..sample(), values: [none] }.future([105]) == "0.0,50.0 50.0,50.0"
expect Trend { ..sample(), values: [8.0, 8.0, none] }.future([105]) == "1.0,50.0 50.0,50.0"
expect month_starts(151) == [0, 28, 59, 89, 120]
expect month_starts(1100).size == 6

fn labeled_dates(horizon: Int) -> List<Text> { labeled_days(horizon).map(day => day_text(day)) }

// Day 333 is 31 December 2027.
expect labeled_days(333) == month_starts(333)
expect labeled_dates(334) == ["1 February", "1 May", "1 September", "1 January 2028"]
expect labeled_dates(600) == ["1 February", "1 July", "1 January 2028", "1 July 2028"]
expect labeled_dates(1150) == ["1 February", "1 January 2028", "1 January 2029", "1 January 2030"]

// The narrowest chart is 147 pixels wide, and a year takes up to 31 of them.
test "any axis past 2027 has each of its years, and room for every label" {
  for horizon in 334..=1150 {
    days = labeled_days(horizon)
    expect days.count(day => begins_a_year(day)) == date_of(horizon).year - 2026
    for at in 1..days.size { expect (days[at] - days[at - 1]) * 147 >= 31 * horizon }
  }
}
