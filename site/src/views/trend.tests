// The latest finish is day 200, so the chart is 210 days wide.
const finish = Finish { earliest: 105, likeliest: 147, latest: 200, error_percent: 1.0 }

fn sample() -> Trend {
  Trend { values: [none, 2.0, 8.0], top: 8.0, top_label: "8%", finish, final_value: 4.0 }
}

expect sample().past() == "0.5,75.0 1.0,0.0"
expect sample().future([105, 147]) == "1.0,0.0 50.0,50.0 70.0,50.0"
expect Trend { ..sample(), values: [none] }.future([105]) == "0.0,50.0 50.0,50.0"
expect Trend { ..sample(), values: [8.0, 8.0, none] }.future([105]) == "1.0,50.0 50.0,50.0"
expect month_starts(151) == [0, 28, 59, 89, 120]
expect month_starts(1100).size == 6
