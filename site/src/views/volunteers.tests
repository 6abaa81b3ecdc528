import test_tabs { css }

import ../sim/project { Sheet }
import ../sim/session { Session, Story }
import ../visit { open_story, show_screen }

test "each row has that volunteer's own figures" with test_tabs {
  story = Story { day: 90 }
  project = Session(story).project
  tab = open_story(story: story)
  show_screen(tab, :volunteers)
  expect tab.texts(css(".person b")) == project.team.map(it => it.name)
  expect tab.texts(css("td:nth-child(2)")) == project.desks.map(desk => "{desk.lines_read}")
  expect tab.texts(css("td:nth-child(4)")) == project.desks.map(desk => "{desk.pages_lost}")
  expect tab.texts(css(".tests"))[..12] == project.desks[..12].map(
    desk => "{desk.tests.count(it => not it.is_passed)} of {desk.tests.size}"
  )

  overruled = evidence.overruled_tally(project, 5)
  expect tab.texts(css(".overruled"))[5] == "{overruled.missed} of {overruled.total}"
  rulings = tab.texts(css("td:nth-child(3)")).filter_map(text => text.to_int())
  expect rulings.size == 3
    and rulings.sum() == project.index.entries.count(it => it.verdict is :ruled(_))

  expect tab.count(css(".temperament")) == 0
  tab.click("Show the truth")
  expect tab.texts(css(".temperament")) == project.team.map(it => Text(it.temperament.label))
}

test "planted tests wait for the volunteer, and then show in their score" with test_tabs {
  set_time_limit(120s)
  tab = open_story()
  show_screen(tab, :volunteers)
  expect tab.texts(css(".tests"))[12] == "None yet"
  tab.click("Plant tests for Margit Tegnér")
  expect tab.is_disabled("Plant tests for Margit Tegnér")
    and tab.texts(css(".plant"))[12] == "6 tests waiting"
  for _ in 0..3 { tab.click("+1 week") }

  expect tab.texts(css(".tests"))[12].ends_with(" of 6")
}

test "a page shows its progress until it has been silent for five days" {
  var project = Project(1)
  expect activity_of(project, 0) == "No page in hand"
  project.desks[0].sheet = Sheet { page: 1, entries: [12, 13, 14], last_touched: 0, lines_done: 2 }
  project.day = 4
  expect activity_of(project, 0) == "Births 1812, 2 of 3 lines"
  project.day = 5
  expect activity_of(project, 0) == "Births 1812, silent for 5 days"
}

test "the doubtful are flagged and counted, until they're recalled" with test_tabs {
  set_time_limit(120s)
  tab = open_story()
  show_screen(tab, :volunteers)

  // Cecilia has been overruled on 9 of 36 lines, and Joakim has missed 6 of 6 tests.
  expect tab.texts(css(".person:has(.danger) b")) == ["Cecilia Holm", "Joakim Dahl"]
  expect tab.texts(css(".doubts")) == ["2 doubtful"]
  tab.click("Recall Joakim Dahl")
  tab.click("Recall their work")
  expect tab.texts(css(".doubts")) == ["1 doubtful"] and tab.count(css("#finish .recall")) == 1
}
