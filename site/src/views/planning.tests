import json
import test_tabs { BrowserTab, css, open_blank_tab, wait }

import ../lens { Screen }
import ../sim/figures { Figures }
import ../sim/parish { Pages }
import ../sim/story { Story }
import ../visit { open_story, plan_project, saved_story, show_screen }

with test_tabs

const labels = [
  "Pages of births",
  "Pages of marriages",
  "Readers",
  "Experts",
  "Deadline",
  "Error goal, in percent",
]

fn step_four_weeks(tab: BrowserTab) {
  for _ in 0..4 { tab.click("+1 week") }

  wait(100ms)
}

test "the form's own figures give a project that's a first visit four weeks on" {
  set_time_limit(120s)
  tab = open_story()
  first_visit = tab.texts(css(".gauge p, .count"))
  tab.click(css(".notice button", text: "Plan our own project…"))
  expect labels.map(label => tab.value(label)) == ["40", "20", "12", "3", "2027-06-25", "2"]
  tab.click("Start the project")
  expect tab.count(css("dialog")) == 0 and tab.texts(css(".today")) == ["1 February"]
  expect tab.texts(css("#finish .detail")) == ["0 of 720 entries published"]
  expect tab.has_text(css(".notice"), "by Midsummer, with at most 2% of it wrong.")
  step_four_weeks(tab)
  expect tab.texts(css(".gauge p, .count")) == first_visit
  for text in ["7 of 196 published are wrong", "13 July", "18 days after Midsummer"] {
    expect tab.is_visible(text)
  }
}

fn speaks_of_midsummer(tab: BrowserTab) -> Bool { tab.screen().lower_ascii().contains("mids") }

test "with another deadline and goal the gauges go by those, and no screen speaks of Midsummer" {
  set_time_limit(180s)
  tab = open_story()
  expect speaks_of_midsummer(tab)
  plan_project(tab, [("Deadline", "2027-07-31"), ("Error goal, in percent", "4")])
  expect tab.has_text(css(".notice"), "by the deadline, 31 July, with at most 4% of it wrong.")
  expect not speaks_of_midsummer(tab)
  step_four_weeks(tab)
  expect tab.texts(css(".gauge .status.success"))
    == ["18 days before the deadline", "3.6% at the finish, goal 4%"]

  ended = open_story(story: Story { ..saved_story(tab), day: 172 })
  expect ended.texts(css(".today")) == ["23 July"] and ended.is_visible("You met both goals.")
  for screen in Screen.all {
    show_screen(ended, screen)
    expect not speaks_of_midsummer(ended)
  }
}

test "a project of marriages alone shows just that book, and its own team" {
  set_time_limit(120s)
  tab = open_story()
  typed = ["0", "25", "5", "1", "2027-06-25", "1"]
  plan_project(tab, List.filled_by(6, at => (labels[at], typed[at])))
  expect tab.texts(css("#finish .detail")) == ["0 of 300 entries published"]
  expect tab.texts(css(".shelf h3")) == ["Marriages"] and tab.count(css(".leaf")) == 25
  expect tab.is_visible("Marriages 1811") and tab.is_visible("Marriages 1835")
  expect tab.is_visible("Lindåsa parish · marriages, 1811–1835")
  show_screen(tab, :journal)
  expect tab.is_visible("Nothing has happened yet.")
  show_screen(tab, :volunteers)
  expect tab.texts(css(".person b")) == [
    "Astrid Lind", "Bengt Åkesson", "Cecilia Holm", "David Nyberg", "Elsa Sjögren", "Margit Tegnér",
  ]

  tab.click(css(".notice button", text: "Plan our own project…"))
  expect labels.map(label => tab.value(label)) == typed.map(text => Text(text))
}

// Its only page is in the second book, and it isn't in the first parish.
const one_page = Story {
  seed: 2,
  day: 9,
  own_figures: Figures { pages: Pages { births: 0, marriages: 1 } },
}

test "a bad figure is explained beside its field, and starts nothing" {
  set_time_limit(120s)
  dates = "Choose a day from 1 March 2027 to 31 January 2030."
  halves = "The goal can be from 0.5% to 10%, in halves."
  (at, text, reason) = each<(Int, Str, Str)>(
    (1, "0", "There has to be at least one page in all."),
    (0, "81", "A book has from 0 to 80 pages."),
    (1, "-1", "A book has from 0 to 80 pages."),
    (1, "2.5", "Enter a whole number."),
    (0, "", "This is required."),
    (2, "1", "There can be from 2 to 30 readers."),
    (2, "31", "There can be from 2 to 30 readers."),
    (3, "7", "There can be from 0 to 6 experts."),
    (3, "", "This is required."),
    (4, "2027-02-28", dates),
    (4, "2030-02-01", dates),
    (4, "", "This is required."),
    (5, "0", halves),
    (5, "2.2", halves),
    (5, "2,2", halves),
    (5, "10,5", halves),
    (5, "", "This is required."),
    (5, "10.5", halves),
  )

  tab = open_story(story: one_page)
  plan_project(tab, [(labels[at], text)])
  expect tab.texts(css(".field-error")) == [reason] and tab.value(labels[at]) == text
  expect tab.texts(css(".pair > div:has(.field-error) label")) == [labels[at]]
  expect saved_story(tab) == one_page and not tab.is_visible("Start over?")
}

test "the goal's decimal point may be a comma, whatever the browser's language" {
  set_time_limit(120s)
  tab = open_blank_tab()
  tab.set_language(each("en-US", "sv-SE", "de-DE"))
  tab.store(:local, "story", json.encode(Story { ..one_page, day: 0 }))
  tab.visit("/")
  for (typed, goal) in [("2,5", "2.5"), ("3.5", "3.5"), (" 4,0 ", "4")] {
    plan_project(tab, [(labels[5], typed)])
    expect saved_story(tab).figures().goal_text() == goal
  }
}

test "having no pages at all can be mended in either book's field" {
  set_time_limit(120s)
  tab = open_story(story: Story { ..one_page, day: 0 })
  plan_project(tab, [("Pages of marriages", "0")])
  tab.type(labels[each(0, 1)], "2")
  tab.click("Start the project")
  expect tab.texts(css("#finish .detail")) == ["0 of 24 entries published"]
}

test "a new plan asks before work is lost, and is in the same parish" {
  set_time_limit(120s)
  tab = open_story(story: one_page)
  plan_project(tab, [("Readers", "2"), ("Experts", "0"), ("Error goal, in percent", "0.5")])
  expect tab.is_visible("Start over?")
  tab.click("Cancel")
  expect saved_story(tab) == one_page and tab.value("Readers") == "2"
  tab.click("Start the project")
  tab.click("Start over")
  figures = Figures { ..one_page.figures(), readers: 2, experts: 0, error_goal: 0.5 }
  expect saved_story(tab) == Story { seed: 2, day: 0, own_figures: figures }
  expect tab.count(css("dialog")) == 0 and tab.texts(css(".open-page h3")) == ["Marriages 1811"]
}
