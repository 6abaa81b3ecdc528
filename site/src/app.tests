import test_tabs { css, open_blank_tab, open_tab, wait }

import ./lens { Screen }
import ./sim/calendar { day_text }
import ./sim/forecast { forecast_of }
import ./sim/session { Session }
import ./sim/story { Story }
import ./sim/truth
import ./visit { open_story, show_screen }

with test_tabs

test "the clock steps, runs at either speed and pauses" {
  set_time_limit(120s)
  tab = open_tab("/")
  expect tab.texts(css(".today")) == ["1 March"]
  tab.click("+1 day")
  tab.click("+1 week")
  expect tab.texts(css(".today")) == ["9 March"]
  tab.click("Run")
  wait(1900ms)
  tab.click("Pause")
  wait(5s)
  expect tab.texts(css(".today")) == ["12 March"]
  tab.click("Fast")
  tab.click("Run")
  wait(500ms)
  expect tab.texts(css(".today")) == ["16 March"]
}

test "the gauges show the project's own figures" {
  story = Story { seed: 2, day: 70 }
  project = Session(story).project
  (published, wrong) = (project.index.published_count(), truth.wrong_count(project))
  finish = forecast_of(project).finish else panic("this project can be finished")

  tab = open_story(story: story)
  expect tab.texts(css(".figure"))
    == [day_text(finish.likeliest), "{(100.0 * F64(wrong) / F64(published)).to_fixed(1)}%"]
  expect tab.texts(css(".gauge .detail"))
    == ["{published} of 720 entries published", "{wrong} of {published} published are wrong"]
  expect tab.texts(css("#errors .status"))
    == ["{finish.error_percent.to_fixed(1)}% at the finish, goal 2%"]
}

test "a reload comes back to the same day" {
  set_time_limit(120s)
  tab = open_tab("/")
  tab.click("+1 week")
  before = tab.texts(css(".gauge .detail"))
  tab.reload()
  expect tab.texts(css(".today")) == ["8 March"] and tab.texts(css(".gauge .detail")) == before
}

test "a save that can't be read starts a new project, and the page says so" {
  set_time_limit(120s)
  tab = open_tab("/")
  expect tab.count(css(".unreadable")) == 0
  tab.store(:local, "story", `{"seed":1,"day":99999999,"decisions":[]}`)
  tab.reload()
  expect tab.texts(css(".today")) == ["1 March"]
  expect tab.texts(css(".unreadable"))
    == ["The project that was saved in this browser couldn't be read, so this is a new one."]
}

test "however a save is damaged, that's said until the new project is saved, and its text is kept" {
  set_time_limit(120s)
  damaged = each(
    `{"seed":7,"day":9`,
    `{"seed":0,"day":90,"decisions":[]}`,
    `{"seed":7,"day":90,"decisions":[{"day":45,"decision":{"recall":15}}]}`,
    `{"seed":7,"day":90,"decisions":[{"day":45,"decision":{"forgive":3}}]}`,
  )

  tab = open_blank_tab()
  tab.store(:local, "story", damaged)
  tab.visit("/")
  expect tab.count(css(".unreadable")) == 1
  tab.click("A third reader")
  expect tab.count(css(".unreadable")) == 0 and tab.stored(:local, "story.unread") == damaged
}

// The height of each point of a chart's line, from 0 at the bottom to 100 at the top.
fn heights(points: Text?) -> List<F64> {
  (points else "").split(' ')
    .list()
    .filter_map(point => 100.0 - try (try point.cut(',').1).to_float())
}

test "the charts draw the history of their own figures" {
  story = Story { day: 60 }
  history = Session(story).history
  tab = open_story(story: story)
  progress = heights(tab.attribute(css("#finish .past"), "points"))
  expect progress.size == 61
  for day, height in progress {
    expect (height * 7.2 - F64(history[day].published)).abs() < 0.5
  }

  top = tab.texts(css("#errors .top"))[0].replace("%", "").to_float() else panic("it's a number")
  errors = heights(tab.attribute(css("#errors .past"), "points"))
  charted = history.filter(day => day.published >= 48)
  expect errors.size == charted.size
  for i, height in errors {
    expect (height * top / 10_000.0 * F64(charted[i].published) - F64(charted[i].wrong)).abs() < 0.1
  }

  finish = forecast_of(Session(story).project).finish else panic("this project can be finished")
  expect heights(tab.attribute(css("#finish .future"), "points"))[1] == 100.0
  foreseen = heights(tab.attribute(css("#errors .future"), "points"))[1] * top / 100.0
  expect (foreseen - finish.error_percent).abs() < 0.01
}

test "every screen fits a phone and a laptop" {
  set_time_limit(120s)
  tab = open_story(story: Story { day: 130 })
  tab.click("Show the truth")
  for screen in Screen.all {
    show_screen(tab, screen)
    for width in [390, 1280] {
      tab.resize(width, 800)
      expect not tab.overflows_horizontally(css("html"))
      if screen == :volunteers { expect not tab.overflows_horizontally(css(".roster")) }
    }
  }
}

test "clicking about at random breaks nothing" {
  set_time_limit(180s)
  open_story(story: Story { day: 120 }).run_random_steps(60)
}
