import test_tabs { css, open_tab, wait }

import ./sim/calendar { day_text }
import ./sim/forecast { forecast_of }
import ./sim/session { Session, Story }
import ./visit { open_story }

with test_tabs

test "the clock steps, runs at either speed and pauses" {
  tab = open_tab("/")
  expect tab.texts(css(".today")) == ["1 March"]
  tab.click("+1 day")
  tab.click("+1 week")
  expect tab.texts(css(".today")) == ["9 March"]
  tab.click("Run")
  wait(1900ms)
  tab.click("Pause")
  wait(5s)
  expect tab.texts(css(".today")) == ["12 March"]
  tab.click("Fast")
  tab.click("Run")
  wait(500ms)
  expect tab.texts(css(".today")) == ["16 March"]
}

test "the gauges show the project's own figures" {
  story = Story { seed: 2, day: 70 }
  project = Session(story).project
  (published, wrong) = (project.index.published_count(), project.wrong_count())
  :finishes(finish) = forecast_of(project) else panic("this project can be finished")

  tab = open_story(story: story)
  expect tab.texts(css(".figure"))
    == [day_text(finish.likeliest), "{(100.0 * F64(wrong) / F64(published)).to_fixed(1)}%"]
  expect tab.texts(css(".gauge .detail"))
    == ["{published} of 720 entries published", "{wrong} of {published} published are wrong"]
  expect tab.texts(css("#errors .status"))
    == ["{finish.error_percent.to_fixed(1)}% at the finish, goal 2%"]
}

test "a reload comes back to the same day" {
  tab = open_tab("/")
  tab.click("+1 week")
  before = tab.texts(css(".gauge .detail"))
  tab.reload()
  expect tab.texts(css(".today")) == ["8 March"] and tab.texts(css(".gauge .detail")) == before
}

test "a save that can't be read starts a new project" {
  tab = open_tab("/")
  tab.store(:local, "story", `{"seed":1,"day":99999999,"decisions":[]}`)
  tab.reload()
  expect tab.texts(css(".today")) == ["1 March"]
}
