import test_tabs { BrowserTab, css }
import time

import ../sim/parish { Pages }
import ../sim/story { Story }
import ../visit { open_screen }

test "a dot is placed by its date and its error rate" {
  axes = axes_for(
    [
      Dot { letter: "A", day: 110, error_percent: 7.5, is_current: false },
      Dot { letter: "B", day: 190, error_percent: 2.0, is_current: false },
    ],
    Figures {},
  )

  expect (axes.across(110), axes.across(190), axes.up(2.0)) == (10.0, 90.0, 25.0)
  expect axes_for([], Figures {}) == Axes { first_day: 104, last_day: 154, top: 4.0 }
}

type Across = Int where 0 <= it <= 100
type Nearby = Int where 0 <= it <= 30

test "no letter covers another or leaves the plot, however the points crowd" (
  corner: (Across, Across),
  offsets: [(Nearby, Nearby); 7],
) {
  points =
    offsets.map(((x, y)) => Spot { x: F64(min(corner.0 + x, 100)), y: F64(max(corner.1 - y, 0)) })

  letters = place_letters(points)
  for at, letter in letters {
    expect 5.7 <= letter.x <= 94.3 and 4.0 <= letter.y <= 96.0
    expect letters[..at].all(it => (it.x - letter.x).abs() > 11.4 or (it.y - letter.y).abs() > 8.0)
  }
}

test "a letter that has room stays on its point" {
  points = [Spot { x: 20.0, y: 50.0 }, Spot { x: 40.0, y: 50.0 }, Spot { x: 20.0, y: 60.0 }]
  expect place_letters(points) == points
}

fn expect_no_label_on_another(tab: BrowserTab) {
  labels = ".scatter :is(span, b, p)"
  boxes = tab.texts(css(labels))
    .filter(text => not text.is_empty())
    .map(text => { (text, tab.bounding_box(css(labels, text: text))) })

  for at, (text, box) in boxes {
    covered = boxes[..at].filter(((_, other)) => box.overlaps(other))
    expect (text, covered.map(it => it.0)) == (text, [])
  }
}

test "seven equal forecasts show seven letters, above an axis of dates" with test_tabs {
  set_time_limit(120s)

  // With no experts to spend, the plans are all the same.
  figures = Figures { pages: Pages { births: 12, marriages: 0 }, experts: 0 }
  tab = open_screen(:plans, story: Story.opening(1, figures))
  expect tab.texts(css(".day")) == List.filled(7, "9 March")
  expect tab.texts(css(".dot")) == ["A", "B", "C", "D", "E", "F", "G"]
  expect tab.texts(css(".scatter .deadline")) == ["Midsummer"]

  // The axis runs from 27 February to 5 July.
  expect tab.texts(css(".scatter .date")) == ["15 Mar", "16 Apr", "18 May", "19 Jun"]
  for width in [320, 1280] {
    tab.resize(width, 800)
    expect_no_label_on_another(tab)
  }
}

test "no label is on another at the extremes of the deadline and the goal" with test_tabs {
  set_time_limit(120s)
  (soon, far) =
    (time.Date { year: 2027, month: 3, day: 1 }, time.Date { year: 2030, month: 1, day: 31 })
  small = Figures { pages: Pages { births: 12, marriages: 0 }, readers: 3, experts: 1 }
  figures = each(
    Figures { ..small, deadline: soon, error_goal: 0.5 },
    Figures { ..small, deadline: far, error_goal: 10.0 },
  )

  tab = open_screen(:plans, story: Story.opening(1, figures))
  expect tab.count(css(".dot")) == 7 and tab.count(css(".scatter .date")) == 4
  expect tab.texts(css(".scatter .deadline")) == ["The deadline"]
  for width in [320, 1280] {
    tab.resize(width, 800)
    expect_no_label_on_another(tab)
  }
}
