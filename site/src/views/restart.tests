import test_tabs { css }

import ../visit { open_story, saved_story }

with test_tabs

test "a finished index isn't thrown out without asking" {
  set_time_limit(120s)
  finished = Story { day: 172 }
  tab = open_story(story: finished)
  expect tab.texts(css("#finish .detail")) == ["720 of 720 entries published"]
  tab.click("Try new books")
  expect saved_story(tab) == finished
  tab.click("Cancel")
  expect saved_story(tab) == finished
}
