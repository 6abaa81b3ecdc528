import test_tabs { css, wait }

import ./visit { open_story }

with test_tabs

test "what today's decisions have done isn't shown on a later day" {
  set_time_limit(120s)
  tab = open_story(story: Story { day: 126 })
  tab.click("Up to five readers")
  wait(100ms)
  expect tab.count(css(".shift")) == 2
  tab.click("Run")
  wait(1900ms)
  expect tab.texts(css(".today")) == ["10 June"] and tab.texts(css(".shift")) == []
}

test "what today's decisions have done is still shown after a reload" {
  set_time_limit(120s)
  tab = open_story(story: Story { day: 126 })
  tab.click("Up to five readers")
  wait(100ms)
  shifts = tab.texts(css(".shift"))
  tab.reload()
  wait(100ms)
  expect shifts.size == 2 and tab.texts(css(".shift")) == shifts
}
