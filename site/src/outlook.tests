import json
import test_tabs { BrowserTab, css, open_tab, wait }
import time

import ./sim/calendar { last_day }
import ./sim/figures { Figures }
import ./sim/parish { Pages }
import ./sim/policy { Policy }
import ./sim/samples { small }
import ./sim/story { Dated }
import ./visit {
  forecast_on_gauges, forecasts_on_plans, open_screen, open_story, plan_project, saved_story,
  show_screen,
}

with test_tabs

test "what today's decisions have done isn't shown on a later day" {
  set_time_limit(120s)
  tab = open_story(story: Story { day: 126 })
  tab.click("Up to five readers")
  wait(100ms)
  expect tab.count(css(".shift")) == 2
  tab.click("Run")
  wait(1900ms)
  expect tab.texts(css(".today")) == ["10 June"] and tab.texts(css(".shift")) == []
}

test "what today's decisions have done is still shown after a reload" {
  set_time_limit(120s)
  tab = open_story(story: Story { day: 126 })
  tab.click("Up to five readers")
  wait(100ms)
  shifts = tab.texts(css(".shift"))
  tab.reload()
  wait(100ms)
  expect shifts.size == 2 and tab.texts(css(".shift")) == shifts
}

type Move = decide | step_a_day | run | reload

fn likeliest_day(story: Story) -> Int {
  forecast_of(Session(story).project).finish?.likeliest else panic("this one can be finished")
}

test "however the day was reached, the gauge compares it with and without its decisions" {
  set_time_limit(120s)
  tab = open_story(story: Story { day: 126 })
  for move in [Move.all[each(0..Move.all.size)], :decide, Move.all[each(0..Move.all.size)]] {
    match move {
      :decide => tab.click(
        if tab.is_checked("A third reader") { "An expert, at once" } else { "A third reader" }
      )
      :step_a_day => tab.click("+1 day")
      :run => {
        if tab.is_visible("Run") { tab.click("Run") }
        wait(600ms)
      }
      :reload => tab.reload()
    }

    wait(110ms)
    story = saved_story(tab)
    undecided = Story { ..story, decisions: story.decisions.filter(it => it.day != story.day) }
    days = if story == undecided { 0 } else { likeliest_day(story) - likeliest_day(undecided) }
    shift = "{days.abs().with_noun("day", "days")} {if days < 0 { "sooner" } else { "later" }}"
    expect tab.texts(css("#finish .shift")).join("")
      == if days == 0 { "" } else { "Today's decisions: {shift}" }
  }
}

const waiting: List<Text> = ["…"]

fn at_its_end(pages: Pages) -> Story {
  deadline = time.Date { year: 2030, month: 1, day: 31 }
  Story { day: last_day, own_figures: Figures { pages, readers: 22, experts: 1, deadline } }
}

test "a parish that's tried again isn't forecast to end as it did" {
  set_time_limit(240s)
  tab = open_story(story: at_its_end(Pages { births: 70, marriages: 70 }))
  expect tab.texts(css(".today, #finish .figure")) == ["1 December 2029", "1 December 2029"]
  tab.click("Try this parish again")
  tab.click("Start over")
  expect forecast_on_gauges(tab) == waiting
  wait(100ms)
  expect forecast_on_gauges(tab) == ["Not in sight", "3 of 11 rehearsals finish"]
}

test "a parish that's tried again in one tab isn't forecast to end as it did in any other" {
  set_time_limit(240s)
  tabs = [open_story(story: at_its_end(Pages { births: 70, marriages: 65 })), open_tab("/")]
  wait(100ms)
  for tab in tabs { expect forecast_on_gauges(tab)[0] == "12 October 2029" }

  tabs[0].click("More")
  tabs[0].click("Back to 1 February")
  tabs[0].click("Start over")
  for tab in tabs {
    expect tab.texts(css(".today")) == ["1 February"] and forecast_on_gauges(tab) == waiting
  }

  wait(100ms)
  for tab in tabs {
    expect forecast_on_gauges(tab)[..2] == ["7 January 2030", "9 of 11 rehearsals finish"]
  }
}

fn third_reader_on(day: Int) -> Dated {
  Dated { day, decision: :set_policy(Policy { route: :third_reader }) }
}

fn all_forecasts(tab: BrowserTab) -> List<Text> {
  forecast_on_gauges(tab) + forecasts_on_plans(tab)
}

// Until its forecasts come, the tab shows none, and then it has just what a reload gives.
fn expect_to_start_afresh(tab: BrowserTab) {
  expect all_forecasts(tab).filter(text => text != "–").all(text => text == "…")
  wait(200ms)
  shown = all_forecasts(tab)
  tab.reload()
  show_screen(tab, :plans)
  wait(200ms)
  expect all_forecasts(tab) == shown and not shown.has("…")
}

type Way = back | new_books | same_figures

test "however a run is thrown away, in whichever tab, none of its forecasts is shown" {
  set_time_limit(120s)
  story = each(Story { ..small, day: 3 }, Story { ..small, decisions: [third_reader_on(0)] })
  tabs = [open_story(story: story), open_tab("/")]
  watched = tabs[each(0, 1)]
  show_screen(watched, :plans)
  wait(200ms)
  expect not all_forecasts(watched).has("…")
  way = Way.all[each(0..Way.all.size)]
  if way == :same_figures {
    plan_project(tabs[0], [])
  } else {
    tabs[0].click("More")
    tabs[0].click(if way == :back { "Back to 1 February" } else { "New books and volunteers" })
  }

  tabs[0].click("Start over")

  // The new run may soon look much like the old one.
  tabs[0].click("Up to five readers")
  expect_to_start_afresh(watched)
}

test "a tab that only hears of a new run once it has got as far shows no forecast of the old one" {
  set_time_limit(120s)
  tab = open_screen(:plans, story: Story { ..small, day: 3, decisions: [third_reader_on(1)] })
  decisions = each<List<Dated>>([], [third_reader_on(2)], [third_reader_on(1), third_reader_on(2)])
  tab.store(:local, "story", json.encode(Story { ..small, day: each(3, 5), decisions }))
  expect_to_start_afresh(tab)
}

test "within a run, every tab keeps the last forecast until the next has come" {
  set_time_limit(120s)
  tabs = [open_story(story: small), open_tab("/")]
  for control in ["A third reader", "Up to five readers", "+1 day", "A third reader"] {
    wait(100ms)
    before = tabs[0].texts(css("#finish .figure"))
    tabs[0].click(control)
    for tab in tabs {
      expect tab.texts(css("#finish .figure")) == before and before != waiting
      expect tab.count(css(".figure.stale")) == if control == "+1 day" { 0 } else { 1 }
    }
  }
}
