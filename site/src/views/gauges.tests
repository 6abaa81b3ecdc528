import test_tabs { BrowserTab, css }
import time

import ../sim/calendar { last_day }
import ../sim/figures { Figures }
import ../sim/parish { Pages }
import ../sim/samples { decided_at_takeover, with_only }
import ../sim/session { Session }
import ../sim/story { Story }
import ../visit { open_story, plan_project }

with test_tabs

test "the finish date comes with its odds, if any rehearsal fails" {
  set_time_limit(120s)
  (kept, date, finished, rate) =
    each(([4, 5, 6, 7, 8], "2 November", 10, "3.0%"), ([2, 3, 4, 5, 6], "26 October", 8, "8.7%"))
  tab = open_story(story: with_only(kept))
  expect tab.texts(css("#finish .figure")) == [date]
  expect tab.texts(css("#finish .odds")) == ["{finished} of 11 rehearsals finish"]
  expect tab.texts(css("#errors .status")) == ["{rate} at the finish, goal 2%"]
}

test "when most rehearsals fail there are odds, but no date or rate" {
  set_time_limit(120s)
  tab = open_story(story: with_only([0, 1, 2, 3]))
  expect tab.texts(css("#finish .figure")) == ["Not in sight"]
  expect tab.texts(css(".gauge .status")) == ["3 of 11 rehearsals finish"]
  expect tab.count(css(".chart .spread")) == 0
}

test "the gauge gives no odds when all the rehearsals finish" {
  tab = open_story()
  expect tab.texts(css("#finish .figure")) == ["13 July"]
  expect tab.texts(css(".gauge .status"))
    == ["18 days after Midsummer", "3.6% at the finish, goal 2%"]
}

test "the gauge gives no odds once the project is stuck, or out of time" {
  set_time_limit(120s)
  (kept, ending) = each((0, "The project is stuck."), (12, "The parish has given up."))
  tab = open_story(story: Story { ..with_only([kept]), day: last_day })
  expect tab.is_visible(ending) and tab.texts(css("#finish .figure")) == ["Not in sight"]
  expect tab.count(css(".odds")) == 0
}

test "lost spellings are counted apart from the wrong entries" {
  tab = open_story()
  expect tab.texts(css("#errors p")) == [
    "3.6%",
    "7 of 196 published are wrong",
    "5 more have lost the book's spelling",
    "3.6% at the finish, goal 2%",
  ]
}

test "recalling Leif Sandell leaves one lost spelling" {
  set_time_limit(120s)
  story = decided_at_takeover([:recall(11)])
  expect open_story(story: story).texts(css("#errors :is(.detail, .lost)"))
    == ["7 of 168 published are wrong", "1 more has lost the book's spelling"]
  project = Session(story).project
  lost = project.all_entries().filter(id => truth.has_lost_spelling(project, id))
  expect lost.map(id => project.parish.title_of(id)) == ["Births 1815, line 11"]
}

test "there's no word of lost spellings when there are none" {
  set_time_limit(120s)
  tab = open_story(story: with_only([12, 13, 14]))
  expect tab.texts(css("#errors .figure")) != ["–"] and not tab.has_text(css("#errors"), "spelling")
}

test "before anything is published, a long project has a level dashed line, and years" {
  set_time_limit(240s)
  tab = open_story()
  plan_project(tab, [
    ("Pages of births", "80"), ("Pages of marriages", "80"), ("Readers", "8"), ("Experts", "2"),
    ("Deadline", "2029-12-31"), ("Error goal, in percent", "1,5"),
  ])

  expect tab.texts(css("#errors :is(.status, .top)")) == ["2.9% at the finish, goal 1.5%", "4%"]

  // Heights are in percent from the top, where 4% is. So the goal is at 62.5, and 2.9% is near
  // 27.5.
  points = (tab.attribute(css("#errors .future"), "points") else "").split(' ').list()
  heights = points.filter_map(point => try (try point.cut(',').1).to_float())
  expect heights.size == 2 and heights[0] == heights[1] and (heights[0] - 27.5).abs() <= 1.25
  expect tab.attribute(css("#errors .goal"), "y1") == "62.5"
  expect_axes(tab, ["2027", "2028", "2029", "2030"])
}

// The charts are narrowest at 920 pixels, where the two gauges only just fit side by side.
fn expect_axes(tab: BrowserTab, labels: List<Text>) {
  for width in [320, 390, 920, 1280] {
    tab.resize(width, 800)
    for gauge in ["#finish", "#errors"] {
      expect tab.texts(css("{gauge} :is(.month, .year)")) == labels
      expect (width, misplaced_labels(tab, gauge)) == (width, [])
    }
  }
}

// Those that overlap another, or stick out of the gauge.
fn misplaced_labels(tab: BrowserTab, gauge: Str) -> List<Text> {
  frame = tab.bounding_box(css(gauge))
  labels = css("{gauge} .chart span:not(.now)")
  (texts, boxes) = (tab.texts(labels), tab.bounding_boxes(labels))
  expect boxes.size == texts.size
  var misplaced = List<Text>()
  for at, box in boxes {
    sticks_out = box.x + box.width > frame.x + frame.width
    if sticks_out or boxes[..at].any(other => box.overlaps(other)) { misplaced.push(texts[at]) }
  }

  misplaced
}

test "an axis that goes past 2027 shows the years, clear of each other and of a low goal" {
  set_time_limit(120s)
  (deadline, labels) = each<(Str, List<Text>)>(
    ("2027-12-17", ["2027", "May", "Sep", "2028"]),
    ("2028-02-17", ["2027", "May", "Sep", "2028"]),
    ("2028-10-22", ["2027", "Jul", "2028", "Jul"]),
    ("2029-11-12", ["2027", "2028", "2029", "2030"]),
  )

  figures = Figures {
    pages: Pages { births: 4, marriages: 0 },
    deadline: time.Date.parse(deadline) else panic("it's a date"),
    error_goal: 0.5,
  }

  expect_axes(open_story(story: Story.opening(1, figures)), labels)
}

test "a first visit's axes have months alone" {
  set_time_limit(120s)
  expect_axes(open_story(), ["Feb", "Mar", "Apr", "May", "Jun", "Jul"])
}
