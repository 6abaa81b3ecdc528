import test_tabs { BrowserTab, css, wait }
import time

import ../sim/figures { Figures }
import ../sim/parish { Pages }
import ../sim/samples { decided_at_takeover, with_only }
import ../sim/story { Story }
import ../visit { open_screen, show_screen }

with test_tabs

fn marked(tab: BrowserTab) -> List<Text> { tab.texts(css("tr:has(.badge) .newcomers")) }

test "once a row's newcomers are taken on, the gauges give its forecast" {
  set_time_limit(240s)
  tab = open_screen(:plans)
  expect tab.texts(css(".newcomers")) == [
    "Nobody new", "1 expert", "2 readers", "2 readers and 1 expert", "4 readers",
    "4 readers and 1 expert", "8 readers", "8 readers and 1 expert",
  ]

  (days, rates) = (tab.texts(css(".finish")), tab.texts(css(".rate")))
  expect (days[0], rates[0]) == ("13 July", "3.6%") and days[5] != days[0]
  expect tab.texts(css(".chances")) == List.filled(8, "11 of 11 rehearsals finish")
  tab.click("Take on 4 readers and 1 expert")
  wait(200ms)
  expect tab.texts(css("#finish .figure")) == [days[5]] and tab.texts(css(".finish"))[0] == days[5]
  expect tab.texts(css("#errors .status")) == ["{rates[5]} at the finish, goal 2%"]
  show_screen(tab, :volunteers)
  expect tab.count(css(".person")) == 20
}

test "with the two doubtful readers recalled, nobody new is needed" {
  set_time_limit(180s)
  tab = open_screen(:plans, story: decided_at_takeover([:recall(2), :recall(9)]))
  expect (tab.texts(css(".finish"))[0], tab.texts(css(".rate"))[0]) == ("14 June", "1.1%")
  expect marked(tab) == ["Nobody new"] and not tab.has_text(css(".people-needed"), "None of these")
}

test "if no row meets both goals, the page says so and names the doubtful readers" {
  set_time_limit(180s)
  deadline = time.Date { year: 2027, month: 3, day: 1 }
  tab = open_screen(:plans, story: Story { own_figures: Figures { deadline } })
  expect marked(tab) == []
    and tab.texts(css(".shortfall")) == [
      "None of these meets both goals with every rehearsal finishing. Cecilia Holm and Joakim Dahl are doubtful, and recalling them might help.",
    ]

  tab.click("Run")
  expect tab.texts(css(".finish")) == List.filled(8, "…")
  expect not tab.has_text(css(".people-needed"), "None of these")
}

test "a stuck project is shown who would finish it, and a finished one has no table" {
  set_time_limit(180s)
  stuck = Story { ..with_only([0, 1, 2, 3]), day: 1000 }
  deadline = time.Date { year: 2029, month: 1, day: 1 }
  tab = open_screen(:plans, story: Story {
    ..stuck,
    own_figures: Figures { deadline, error_goal: 10.0 },
  })

  expect tab.texts(css(".people-needed tbody tr:first-child :is(.finish, .chances, .rate)"))
    == ["None in sight", "0 of 11 rehearsals finish", "–"]
  expect marked(tab) == ["1 expert"]
  tab.click("Take on 1 expert")
  while not tab.is_disabled("+1 week") { tab.click("+1 week") }

  expect tab.is_visible("You met both goals.") and tab.count(css(".people-needed")) == 0
}

test "the rows follow today's checking, and the limits" {
  set_time_limit(120s)
  figures = Figures { pages: Pages { births: 6, marriages: 0 }, readers: 27, experts: 5 }
  tab = open_screen(:plans, story: Story.opening(1, figures))
  before = tab.texts(css(".finish"))
  tab.click("Adopt plan G")
  wait(200ms)
  days = tab.texts(css(".finish"))
  expect days.size == 4 and days != before and tab.texts(css("#finish .figure")) == [days[0]]
  tab.click("Take on 2 readers and 1 expert")
  wait(200ms)
  expect tab.texts(css("#finish .figure, .newcomers")) == [days[3], "Nobody new"]
}

expect shortfall([]).ends_with("finishing.")
expect shortfall(["Ann"]).ends_with(". Ann is doubtful, and a recall might help.")
expect shortfall(["Ann", "Bo", "Cia"]).contains(". Ann, Bo and Cia are doubtful")
