import test_tabs { css, wait }

import ../sim/session { Story }
import ../visit { open_story, show_screen }

with test_tabs

test "adopting a plan brings the gauges to what was forecast for it" {
  set_time_limit(120s)
  tab = open_story(story: Story { day: 70 })
  show_screen(tab, :plans)
  wait(200ms)
  (days, errors) = (tab.texts(css(".day")), tab.texts(css("td .wrong")))
  expect tab.count(css(".dot")) == 7 and tab.texts(css(".is-current")) == ["A"]
  expect tab.texts(css("#finish .figure")) == [days[0]] and days[0] != days[5]

  // F is sooner than A, and C has more errors than F.
  [a, c, f] =
    ["A", "C", "F"].map(letter => tab.bounding_box(css(".dot", text: letter))) else panic("three")
  expect f.x < a.x and c.y < f.y and c.y < a.y

  tab.click("Adopt plan F")
  expect tab.texts(css(".day")) == days and tab.texts(css(".is-current")) == ["F"]
  wait(100ms)
  expect tab.texts(css("#finish .figure")) == [days[5]]
  expect tab.texts(css("#errors .status")) == ["{errors[5]} at the finish, goal 2%"]
  expect tab.is_checked("Check the riskiest first") and tab.texts(css("output"))[0] == "10%"

  tab.click("Run")
  expect tab.is_visible("Pause the clock to compare them.") and tab.count(css(".dot")) == 0
}
