import json
import test_tabs { css }

import ../sim/session { Dated, Story }
import ../visit { open_story, saved_story }

with test_tabs

test "a finished index isn't thrown out without asking" {
  set_time_limit(120s)
  finished = Story { day: 172 }
  tab = open_story(story: finished)
  expect tab.texts(css("#finish .detail")) == ["720 of 720 entries published"]
  tab.click("Try new books")
  expect saved_story(tab) == finished
  tab.click("Cancel")
  expect saved_story(tab) == finished
}

test "only an untouched project is replaced without asking, whichever tab touched it" {
  set_time_limit(120s)
  recalls = List.filled_by(15, id => Dated { day: 28, decision: :recall(id) })
  story = each(Story { seed: 2 }, Story { day: 29 }, Story { decisions: recalls })
  tab = open_story()
  tab.store(:local, "story", json.encode(story), is_heard: false)
  tab.click("More")
  tab.click(each("Back to 1 March", "New books and volunteers"))
  is_untouched = story == Story { seed: 2 }
  expect tab.is_visible("Start over?") == not is_untouched
  if not is_untouched { expect saved_story(tab) == story }
}
