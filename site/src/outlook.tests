import test_tabs { css, wait }

import ./visit { open_story, saved_story }

with test_tabs

test "what today's decisions have done isn't shown on a later day" {
  set_time_limit(120s)
  tab = open_story(story: Story { day: 126 })
  tab.click("Up to five readers")
  wait(100ms)
  expect tab.count(css(".shift")) == 2
  tab.click("Run")
  wait(1900ms)
  expect tab.texts(css(".today")) == ["10 June"] and tab.texts(css(".shift")) == []
}

test "what today's decisions have done is still shown after a reload" {
  set_time_limit(120s)
  tab = open_story(story: Story { day: 126 })
  tab.click("Up to five readers")
  wait(100ms)
  shifts = tab.texts(css(".shift"))
  tab.reload()
  wait(100ms)
  expect shifts.size == 2 and tab.texts(css(".shift")) == shifts
}

type Move = decide | step_a_day | run | reload

fn likeliest_day(story: Story) -> Int {
  forecast_of(Session(story).project).finish?.likeliest else panic("this one can be finished")
}

test "however the day was reached, the gauge compares it with and without its decisions" {
  set_time_limit(120s)
  tab = open_story(story: Story { day: 126 })
  for move in [Move.all[each(0..Move.all.size)], :decide, Move.all[each(0..Move.all.size)]] {
    match move {
      :decide => tab.click(
        if tab.is_checked("A third reader") { "An expert, at once" } else { "A third reader" }
      )
      :step_a_day => tab.click("+1 day")
      :run => {
        if tab.is_visible("Run") { tab.click("Run") }
        wait(600ms)
      }
      :reload => tab.reload()
    }

    wait(110ms)
    story = saved_story(tab)
    undecided = Story { ..story, decisions: story.decisions.filter(it => it.day != story.day) }
    days = if story == undecided { 0 } else { likeliest_day(story) - likeliest_day(undecided) }
    shift = "{days.abs().with_noun("day", "days")} {if days < 0 { "sooner" } else { "later" }}"
    expect tab.texts(css("#finish .shift")).join("")
      == if days == 0 { "" } else { "Today's decisions: {shift}" }
  }
}
