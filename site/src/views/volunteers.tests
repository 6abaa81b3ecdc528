import test_tabs { BrowserTab, css, open_tab, wait }

import ../sim/calendar { last_day }
import ../sim/desk { Sheet }
import ../sim/figures { Figures }
import ../sim/parish { Pages }
import ../sim/samples { with_only }
import ../sim/session { Session }
import ../sim/story { Dated, Decision, Story }
import ../visit { open_screen, open_story, plan_project, recall_work, saved_story, show_screen }

test "each row has that volunteer's own figures" with test_tabs {
  story = Story { day: 90 }
  project = Session(story).project
  tab = open_screen(:volunteers, story: story)
  expect tab.texts(css(".person b")) == project.team.map(it => it.name)
  expect tab.texts(css("td:nth-child(2)")) == project.desks.map(desk => "{desk.lines_read}")
  expect tab.texts(css("td:nth-child(4)")) == project.desks.map(desk => "{desk.pages_lost}")
  expect tab.texts(css(".tests"))[..12] == project.desks[..12].map(
    desk => "{desk.tests.count(it => not it.is_passed)} of {desk.tests.size}"
  )

  overruled = evidence.overruled_tally(project, 5)
  expect tab.texts(css(".overruled"))[5] == "{overruled.missed} of {overruled.total}"
  rulings = tab.texts(css("td:nth-child(3)")).filter_map(text => text.to_int())
  expect rulings.size == 3
    and rulings.sum() == project.index.entries.count(it => it.verdict is :ruled(_))

  expect tab.count(css(".temperament")) == 0
  tab.click("Show the truth")
  expect tab.texts(css(".temperament")) == project.team.map(it => Text(it.temperament.label))
}

test "planted tests wait for the volunteer, and then show in their score" with test_tabs {
  set_time_limit(120s)
  tab = open_screen(:volunteers)
  expect tab.texts(css(".tests"))[12] == "None yet"
  tab.click("Plant tests for Margit Tegnér")
  expect tab.is_disabled("Plant tests for Margit Tegnér")
    and tab.texts(css(".plant"))[12] == "6 tests waiting"
  for _ in 0..3 { tab.click("+1 week") }

  expect tab.texts(css(".tests"))[12].ends_with(" of 6")
}

test "a page shows its progress until it has been silent for five days" {
  var project = Project(1)
  expect activity_of(project, 0) == "No page in hand"
  project.desks[0].sheet = Sheet { page: 1, entries: [12, 13, 14], last_touched: 0, lines_done: 2 }
  project.day = 4
  expect activity_of(project, 0) == "Births 1812, 2 of 3 lines"
  project.day = 5
  expect activity_of(project, 0) == "Births 1812, silent for 5 days"
}

test "the doubtful are flagged and counted, until they're recalled" with test_tabs {
  set_time_limit(120s)
  tab = open_screen(:volunteers)

  // Cecilia has been overruled on 9 of 36 lines, and Joakim has missed 6 of 6 tests.
  expect tab.texts(css(".person:has(.danger) b")) == ["Cecilia Holm", "Joakim Dahl"]
  expect tab.texts(css(".doubts")) == ["2 doubtful"]
  recall_work(tab, "Joakim Dahl")
  expect tab.texts(css(".doubts")) == ["1 doubtful"] and tab.count(css("#finish .recall")) == 1
}

test "newcomers have done nothing yet, and a recall of one is like any other" with test_tabs {
  set_time_limit(180s)
  tab = open_story()
  tab.click("Show the truth")
  show_screen(tab, :volunteers)
  for button in ["Take on an expert", "Take on a reader", "Take on a reader"] { tab.click(button) }

  wait(100ms)
  expect tab.is_visible("7 of 196 published are wrong") and tab.count(css("#finish .shift")) == 1
  expect tab.texts(css(".joining small")) == ["14 of 30", "4 of 6"]
  expect tab.texts(css("td:nth-child(2)"))[15..] == ["0", "0", "0"]
  expect tab.texts(css(".person small"))[15..] == List.filled(3, "No page in hand")
  larger = Project(1, figures: Figures { readers: 14, experts: 4 }).team
  same = [larger[17], larger[12], larger[13]]
  expect tab.texts(css(".person b"))[15..] == same.map(it => it.name)
  expect tab.texts(css(".temperament"))[15..] == same.map(it => Text(it.temperament.label))
  show_screen(tab, :journal)
  expect tab.texts(css(".journal .note"))[..3] == [
    "Nils Ahlgren joined as a reader.",
    "Maud Hedlund joined as a reader.",
    "Sixten Almqvist joined as an expert.",
  ]

  for _ in 0..4 { tab.click("+1 week") }

  before = Session(saved_story(tab)).project.index
  resting = before.resting_on(15)
  show_screen(tab, :volunteers)
  tab.click("Recall Sixten Almqvist")
  expect tab.texts(css(".effects .danger")) == ["{resting.size}"] and resting.size > 0
  tab.click("Recall their work")
  wait(100ms)
  after = Session(saved_story(tab)).project
  expect resting == after.all_entries().filter(id => {
    before.entries[id].is_published() != after.index.entries[id].is_published()
  })

  shown = tab.texts(css(".gauge p, .person b, .person small"))
  expect shown.has("{before.published_count() - resting.size} of 720 entries published")
  tab.reload()
  show_screen(tab, :volunteers)
  wait(100ms)
  expect tab.texts(css(".gauge p, .person b, .person small")) == shown
}

test "a newcomer is there after a reload and in another tab, until starting over" with test_tabs {
  set_time_limit(120s)
  figures = Figures {
    pages: Pages { births: 0, marriages: 25 },
    readers: 5,
    experts: 1,
    error_goal: 1.0,
  }

  (tab, other) = (open_story(story: Story.opening(1, figures)), open_tab("/"))
  tab.click("+1 week")
  show_screen(tab, :volunteers)
  tab.click("Take on a reader")
  expect tab.is_visible("Farid Rahimi has joined.")
  team = tab.texts(css(".person"))
  expect team.size == 7 and tab.texts(css(".person b"))[6] == "Farid Rahimi"
  tab.reload()
  for each_tab in [tab, other] {
    show_screen(each_tab, :volunteers)
    expect each_tab.texts(css(".person")) == team
    expect each_tab.texts(css(".today")) == ["8 February"]
  }

  tab.click("More")
  tab.click("Back to 1 February")
  tab.click("Start over")
  expect tab.texts(css(".today, #finish .detail, .joining small"))
    == ["1 February", "0 of 300 entries published", "5 of 30", "1 of 6"]
}

test "the largest team is all listed, and nobody can join it even after a recall" with test_tabs {
  set_time_limit(240s)
  tab = open_story()
  plan_project(tab, [
    ("Pages of births", "80"), ("Pages of marriages", "80"), ("Readers", "30"), ("Experts", "6"),
  ])

  show_screen(tab, :volunteers)
  expect tab.texts(css("#finish .detail")) == ["0 of 1,920 entries published"]
  expect Set.of(tab.texts(css(".person b"))).size == 36
  tab.click(css("th button", text: "Volunteer"))
  expect tab.count(css(".person b")) == 36 and tab.texts(css(".person b"))[0] == "Aino Virtanen"
  recall_work(tab, "Gösta Uggla")
  expect tab.is_disabled("Take on a reader") and tab.is_disabled("Take on an expert")
  expect tab.is_visible("The team is full.")
}

test "a stuck project says that a newcomer would help, and goes on to finish" with test_tabs {
  set_time_limit(120s)
  tab = open_story(story: Story { ..with_only([0, 1, 2, 3]), day: last_day })
  expect tab.texts(css(".today, #finish .detail")) == ["4 December", "718 of 720 entries published"]
  expect tab.has_text(css(".ending"), "A newcomer would help") and tab.is_disabled("Run")
  show_screen(tab, :volunteers)
  tab.click("Take on an expert")
  expect tab.count(css(".ending")) == 0
  tab.click("Run")
  wait(30s)
  expect tab.texts(css("#finish .detail")) == ["720 of 720 entries published"]
  expect tab.is_disabled("Take on a reader") and tab.is_disabled("Take on an expert")
  expect tab.is_visible("Nobody can join a finished project.")
}

fn cell_of(row: Int, heading: Str) -> Text {
  css("tbody tr:nth-child({row + 1}) td[data-label='{heading}']")
}

// A style sheet draws a card's labels, so a test only sees the line that one takes up in its cell.
const two_lines = 36.0

fn expect_figures(tab: BrowserTab, row: Int, figures: [(Str, Str)]) {
  has_headings = not tab.is_visible("Sort by")
  for (heading, figure) in figures {
    cell = cell_of(row, heading)
    expect tab.texts(cell) == [figure]
    if has_headings {
      expect tab.is_visible(css("th button", text: heading))
    } else {
      expect tab.bounding_box(cell).height >= two_lines
    }
  }
}

test "one can see what Cecilia's and Margit's figures are, at every width" with test_tabs {
  set_time_limit(240s)
  tab = open_screen(:volunteers)
  for width in [320, 390, 768, 1152, 1400] {
    tab.resize(width, 900)
    expect_figures(tab, 2, [
      ("Read", "36"), ("Dropped", "0"), ("Tests missed", "3 of 3"), ("Overruled", "9 of 36"),
    ])
    expect_figures(tab, 12, [("Read", "0"), ("Ruled", "8")])
  }
}

test "at any width, every figure has its heading or its label, and nothing collides"
    with test_tabs {
  set_time_limit(240s)

  // There are long figures, every badge, and a promoted reader, who has all five figures.
  decisions =
    [Decision.promote(2), :recall(9), :plant_tests(0)].map(it => Dated { day: 130, decision: it })
  tab = open_story(story: Story { day: 130, decisions })
  tab.click("Show the truth")
  show_screen(tab, :volunteers)
  for width in [320, 360, 430, 520, 700, 710, 840, 880, 1080, 1090, 1170, 1200, 1920] {
    tab.resize(width, 900)
    expect not tab.overflows_horizontally(css("html, .roster, td"))
    cells = tab.bounding_boxes(css("td"))
    for at, cell in cells { expect cells[..at].all(other => not cell.overlaps(other)) }

    if not tab.is_visible("Sort by") {
      expect tab.texts(css("th button"))[1..]
        == ["Read", "Ruled", "Dropped", "Tests missed", "Overruled"]
      continue
    }

    expect tab.bounding_boxes(css("td.numeric")).all(cell => cell.height >= two_lines)
    tallies = tab.bounding_boxes(css(".misses"))
    for at, cell in tab.bounding_boxes(css("td:has(.misses)")) {
      expect tallies[at].y - cell.y >= 16.0
    }

    // The cards are compact, though on a small phone two badges or five figures take two lines.
    tallest = if width < 400 { 230.0 } else { 150.0 }
    expect tab.bounding_boxes(css("tbody tr")).all(card => card.height <= tallest)
  }
}
