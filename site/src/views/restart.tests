import json
import test_tabs { css }

import ../sim/figures { Figures }
import ../sim/parish { Pages }
import ../sim/samples { decided_at_takeover, small }
import ../sim/story { Decision, Story }
import ../visit { open_story, saved_story }

with test_tabs

test "a finished index isn't thrown out without asking" {
  set_time_limit(120s)
  finished = Story { day: 172 }
  tab = open_story(story: finished)
  expect tab.texts(css("#finish .detail")) == ["720 of 720 entries published"]
  tab.click("Try new books")
  expect saved_story(tab) == finished
  tab.click("Cancel")
  expect saved_story(tab) == finished
}

test "only an untouched project is replaced without asking, whichever tab touched it" {
  set_time_limit(120s)
  recalls = List.filled_by(15, id => Decision.recall(id))
  story = each(Story { seed: 2 }, Story { day: 29 }, decided_at_takeover(recalls))
  tab = open_story()
  tab.store(:local, "story", json.encode(story), is_heard: false)
  tab.click("More")
  tab.click(each("Back to 1 March", "New books and volunteers"))
  is_untouched = story == Story { seed: 2 }
  expect tab.is_visible("Start over?") == not is_untouched
  if not is_untouched { expect saved_story(tab) == story }
}

test "both ways of starting over keep a project's own figures, and open on 1 February" {
  set_time_limit(120s)
  figures = Figures { ..small.figures(), error_goal: 7.5 }
  (day, is_same_parish) = (each(0, 9), each(true, false))
  tab = open_story(story: Story { seed: 2, day, own_figures: figures })
  tab.click("More")
  tab.click(if is_same_parish { "Back to 1 February" } else { "New books and volunteers" })
  expect tab.is_visible("Start over?") == (day > 0)
  if day > 0 { tab.click("Start over") }

  story = saved_story(tab)
  expect story == Story { seed: story.seed, day: 0, own_figures: figures }
  expect (story.seed == 2) == is_same_parish and tab.texts(css(".today")) == ["1 February"]
}

test "starting over keeps the figures of a project that another tab has just planned" {
  set_time_limit(120s)
  planned = Story.opening(1, Figures { pages: Pages { births: 2, marriages: 0 } })
  tab = open_story()
  tab.store(:local, "story", json.encode(planned), is_heard: false)
  tab.click("More")
  tab.click("Back to 1 March")
  expect saved_story(tab) == planned and tab.texts(css(".open-page h3")) == ["Births 1812"]
}
