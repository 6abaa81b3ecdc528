import test_tabs { css, wait }

import ../sim/samples { late }
import ../visit { open_screen, open_story, recall_work, saved_story }

with test_tabs

test "each control sets its own part of the policy, which outlasts a reload" {
  set_time_limit(120s)
  tab = open_story()
  tab.click("A third reader")
  tab.click("Allow known spelling variants")
  tab.type("Spot-check agreed entries", "15")
  tab.click("Check the riskiest first")
  tab.type("Test entries per page", "3")
  tab.type("Take a silent page back after", "9")
  policy = Policy {
    route: :third_reader,
    strictness: :letter_for_letter,
    spot_check_percent: 15,
    checks_riskiest_first: true,
    tests_per_page: 3,
    patience: 9,
  }

  expect saved_story(tab).decisions.map(it => it.decision) == [:set_policy(policy)]
  tab.click("Read pages when idle")
  expect saved_story(tab).decisions[0].decision
    == :set_policy(Policy { ..policy, experts_read: true })
  tab.reload()
  expect tab.texts(css("output")) == ["15%", "3", "9 days"] and tab.is_checked("A third reader")
}

test "comparing letter for letter reopens entries, and allowing variants again restores them" {
  set_time_limit(120s)
  tab = open_story()
  before = tab.texts(css(".gauge .detail"))
  tab.click("Allow known spelling variants")
  expect tab.texts(css(".gauge .detail")) != before
  tab.click("Allow known spelling variants")
  expect tab.texts(css(".gauge .detail")) == before
}

test "the gauges say what today's decisions have done to the forecast" {
  set_time_limit(120s)
  tab = open_story()
  expect tab.count(css(".shift")) == 0
  tab.click("Up to five readers")
  wait(100ms)
  [date, errors] = tab.texts(css(".shift")) else panic("both gauges show a shift")
  expect date.ends_with("days sooner") and errors.ends_with("points worse")
  tab.click("+1 day")
  wait(100ms)
  expect tab.count(css(".shift")) == 0
}

test "the panel says that a lone expert reads no new lines, while there's just one" {
  set_time_limit(120s)
  tab = open_screen(:volunteers, story: late)
  for (name, leaves_one) in [
    ("Ulla Cederlund", false), ("Ragnar Frisk", true), ("Margit Tegnér", false),
  ] {
    recall_work(tab, name)
    expect tab.is_visible("A lone expert reads no new lines, since one is kept back to rule.")
      == leaves_one
  }
}
