import test_tabs { css, wait }

import ../sim/figures { Figures }
import ../sim/parish { Pages }
import ../sim/samples { small, with_only }
import ../sim/story { Story }
import ../visit { forecasts_on_plans, open_screen, open_story, show_screen }

with test_tabs

test "adopting a plan brings the gauges to what was forecast for it" {
  set_time_limit(120s)
  tab = open_screen(:plans, story: Story { day: 70 })
  (days, errors) = (tab.texts(css(".day")), tab.texts(css("td .wrong")))
  expect tab.count(css(".dot")) == 7 and tab.texts(css(".is-current")) == ["A"]
  expect tab.texts(css("#finish .figure")) == [days[0]] and days[0] != days[5]
  expect tab.count(css(".odds")) == 0

  // F is sooner than A, and C has more errors than F.
  [a, c, f] =
    ["A", "C", "F"].map(letter => tab.bounding_box(css(".dot", text: letter))) else panic("three")
  expect f.x < a.x and c.y < f.y and c.y < a.y

  tab.click("Adopt plan F")
  expect tab.texts(css(".day")) == days and tab.texts(css(".is-current")) == ["F"]
  wait(100ms)
  expect tab.texts(css("#finish .figure")) == [days[5]]
  expect tab.texts(css("#errors .status")) == ["{errors[5]} at the finish, goal 2%"]
  expect tab.is_checked("Check the riskiest first") and tab.texts(css("output"))[0] == "10%"

  tab.click("Run")
  expect tab.is_visible("Pause the clock to compare them.") and tab.count(css(".dot")) == 0
}

test "a plan's date comes with its odds, in its row and on its dot" {
  set_time_limit(120s)
  tab = open_screen(:plans, story: with_only([2, 3, 4, 5, 6]))
  expect tab.texts(css("tbody tr:first-child :is(.day, .odds, .wrong)"))
    == ["26 October", "8 of 11 rehearsals finish", "8.7%"]
  expect tab.attribute(css(".dot", text: "A"), "data-tip")
    == "A: 26 October, 8.7% wrong (8 of 11 rehearsals finish)"
}

test "a plan with no date still has its odds, until the project has ended" {
  set_time_limit(120s)
  tab = open_screen(:plans, story: Story { ..with_only([12]), day: 1094 })
  expect tab.texts(css("td .odds")) == List.filled(7, "0 of 11 rehearsals finish")
  tab.click("+1 day")
  wait(200ms)
  expect tab.texts(css(".day")) == List.filled(7, "None in sight") and tab.count(css(".odds")) == 0
}

fn is_waiting(texts: [Text]) -> Bool { texts.all(text => text is "…" | "–") }

test "a large parish's rows outlast a look at Volunteers, but not a newcomer" {
  set_time_limit(600s)
  figures = Figures { pages: Pages { births: 80, marriages: 80 }, readers: 22, experts: 1 }
  tab = open_screen(:plans, story: Story.opening(1, figures))
  expect tab.texts(css("td :is(.finish, .chances, .rate)"))[..6] == [
    "None in sight", "0 of 11 rehearsals finish", "–",
    "24 November 2028", "11 of 11 rehearsals finish", "3.9%",
  ]

  shown = forecasts_on_plans(tab)
  expect not shown.has("…") and tab.count(css(".dot")) > 0
  show_screen(tab, :volunteers)
  show_screen(tab, :plans)
  expect forecasts_on_plans(tab) == shown
  show_screen(tab, :volunteers)
  tab.click("Take on a reader")
  show_screen(tab, :plans)
  expect is_waiting(forecasts_on_plans(tab))
}

test "after any move, each table is there at once if it can't have changed, and is never wrong" {
  set_time_limit(120s)
  (clicks, keeps_plans, keeps_newcomers) = each<(List<Text>, Bool, Bool)>(
    (["Show the truth"], true, true),
    (["Run", "Pause"], true, true),
    (["Recall Astrid Lind", "Keep their work"], true, true),
    (["A third reader"], true, false),
    (["Read pages when idle"], true, false),
    (["Allow known spelling variants"], false, false),
    (["+1 day"], false, false),
    (["Plant tests for Astrid Lind"], false, false),
    (["Recall Astrid Lind", "Recall their work"], false, false),
    (["Take on an expert"], false, false),
  )

  (plans, newcomers) = (css(".dot, td :is(.day, .wrong)"), css(".finish, .chances, .rate"))
  tab = open_screen(:plans, story: Story { ..small, day: 5 })
  show_screen(tab, :volunteers)
  for control in clicks { tab.click(control) }

  show_screen(tab, :plans)
  at_once = (tab.texts(plans), tab.texts(newcomers))
  wait(200ms)
  shown = forecasts_on_plans(tab)
  tab.reload()
  show_screen(tab, :plans)
  wait(200ms)
  expect forecasts_on_plans(tab) == shown and not shown.has("…")
  expect if keeps_plans { at_once.0 == tab.texts(plans) } else { is_waiting(at_once.0) }
  expect if keeps_newcomers { at_once.1 == tab.texts(newcomers) } else { is_waiting(at_once.1) }
}

test "a look elsewhere halfway keeps the rows so far, and the rest then come in their places" {
  set_time_limit(120s)
  tab = open_story(story: Story { ..small, day: 5 })
  show_screen(tab, :plans)
  wait(35ms)
  halfway = forecasts_on_plans(tab)
  expect halfway.has("…") and not is_waiting(halfway)
  show_screen(tab, :books)
  show_screen(tab, :plans)
  expect forecasts_on_plans(tab) == halfway
  wait(200ms)
  shown = forecasts_on_plans(tab)
  tab.reload()
  show_screen(tab, :plans)
  wait(200ms)
  expect forecasts_on_plans(tab) == shown
}
