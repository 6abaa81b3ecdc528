import json
import test_tabs { BrowserTab, css, open_blank_tab, open_tab, wait }

import ./sim/calendar { day_text }
import ./sim/policy { Policy }
import ./sim/samples { a_reader, decided_at_takeover, late }
import ./sim/story { Dated }
import ./visit { open_screen, open_story, recall_work, saved_story, show_screen }

with test_tabs

test "a recall outlasts a click in a tab that was opened before it" {
  set_time_limit(120s)
  (first, second) = (open_tab("/"), open_tab("/"))
  show_screen(first, :volunteers)
  recall_work(first, "Joakim Dahl")
  second.click("+1 day")
  first.reload()
  show_screen(first, :volunteers)
  expect first.texts(css(".is-recalled b")) == ["Joakim Dahl"]
  expect first.texts(css(".today")) == ["2 March"]
}

type Move = step_a_day | run_a_day | switch_reading | plant_tests | recall | take_on | reload

// Makes the move on the Volunteers screen, and the same move in a model of the project.
fn make(move: Move, tab: BrowserTab, edit model: Session) {
  member = model.project.team.first_where(it => {
    not model.project.is_recalled(it.id) and model.project.desks[it.id].tests_waiting == 0
  }) else panic("there are more volunteers than moves")

  match move {
    :step_a_day => {
      tab.click("+1 day")
      model.advance(1)
    }
    :run_a_day => {
      tab.click("Run")
      wait(700ms)
      if tab.is_visible("Pause") { tab.click("Pause") }
      model.advance(1)
    }
    :switch_reading => {
      tab.click("Read pages when idle")
      policy = model.project.policy
      model.decide(:set_policy(Policy { ..policy, experts_read: not policy.experts_read }))
    }
    :plant_tests => {
      tab.click("Plant tests for {member.name}")
      model.decide(:plant_tests(member.id))
    }
    :recall => {
      recall_work(tab, member.name)
      model.decide(:recall(member.id))
    }
    :take_on => {
      tab.click("Take on a reader")
      model.decide(a_reader)
    }
    :reload => {
      tab.reload()
      show_screen(tab, :volunteers)
    }
  }
}

fn expect_to_show(tab: BrowserTab, model: Session) {
  expect tab.texts(css(".today")) == [day_text(model.project.day)]
  expect tab.texts(css("#finish .detail")) == ["{model.now().published} of 720 entries published"]
  expect tab.is_checked("Read pages when idle") == model.project.policy.experts_read
}

test "whichever move follows whichever in another tab, there's one project, and it has them all" {
  set_time_limit(180s)
  (first, second) = (open_story(story: late), open_tab("/"))
  show_screen(first, :volunteers)
  show_screen(second, :volunteers)
  var model = Session(late)
  move = Move.all[each(0..Move.all.size)]
  for reply in Move.all {
    for (tab, next) in [(first, move), (second, reply)] {
      make(next, tab, edit model)
      expect saved_story(first) == model.story
      expect_to_show(first, model)
      expect_to_show(second, model)
    }
  }
}

// A browser doesn't tell a frozen tab what the others save.
test "a tab that slept through a save catches up, and decides nothing on what it showed before" {
  set_time_limit(120s)
  move = Move.all[each(0..Move.all.size)]
  tab = open_screen(:volunteers, story: late)
  elsewhere = Story { day: 162, decisions: [Dated { day: 161, decision: :recall(9) }] }
  tab.store(:local, "story", json.encode(elsewhere), is_heard: false)
  var unused = Session(late)
  make(move, tab, edit unused)
  expect saved_story(tab) == elsewhere
  expect_to_show(tab, Session(elsewhere))
}

test "a tab's clock stops when another tab takes over" {
  set_time_limit(120s)
  (first, second) = (open_story(story: late), open_tab("/"))
  first.click("Run")
  wait(700ms)
  second.click("+1 day")
  wait(3s)
  expect first.is_visible("Run") and saved_story(first) == Story { day: 162 }
}

test "a recall's dialog keeps up with another tab's clock, and closes if that tab starts over" {
  set_time_limit(120s)
  (tab, fresh) = (open_story(story: Story { day: 130 }), open_blank_tab(browser: "another"))
  fresh.store(:local, "story", json.encode(late))
  fresh.visit("/")
  for each_tab in [tab, fresh] {
    show_screen(each_tab, :volunteers)
    each_tab.click("Recall Joakim Dahl")
  }

  wait(100ms)
  expect tab.texts(css(".forecasts p"))[1] != fresh.texts(css(".forecasts p"))[1]
  tab.store(:local, "story", json.encode(late))
  wait(100ms)
  expect tab.texts(css("dialog dd, .forecasts p")) == fresh.texts(css("dialog dd, .forecasts p"))
  tab.store(:local, "story", json.encode(Story { seed: 2 }))
  expect tab.count(css("dialog")) == 0
  expect_to_show(tab, Session(Story { seed: 2 }))
}

test "a project goes on while it can't be saved, and is saved whole once it can be" {
  set_time_limit(120s)
  tab = open_story(story: late)
  tab.set_storage_full(true)
  tab.click("A third reader")
  for _ in 0..2 { tab.click("+1 day") }

  tab.set_storage_full(false)
  tab.click("+1 day")
  decided = Dated { day: 160, decision: :set_policy(Policy { route: :third_reader }) }
  expect saved_story(tab) == Story { day: 163, decisions: [decided] }
}

test "a project isn't thrown out when its save is erased or damaged" {
  set_time_limit(120s)
  tab = open_story(story: late)
  tab.store(:local, "story", each<Text?>(none, "\{"))
  tab.click("+1 day")
  expect saved_story(tab) == Story { day: 161 }
}

// This project ended on day 141 before an expert was kept back, and ends on day 111 now.
test "an earlier version's project that now ends sooner keeps the decisions that came later" {
  set_time_limit(120s)
  policy = Policy { route: :third_reader, experts_read: true }
  decisions = decided_at_takeover([:set_policy(policy), :recall(13), :recall(14)]).decisions + [
    Dated { day: 120, decision: :set_policy(Policy { ..policy, patience: 25 }) },
    Dated { day: 125, decision: :set_policy(Policy { ..policy, patience: 28 }) },
    Dated { day: 130, decision: :recall(9) },
  ]

  tab = open_screen(:volunteers, story: Story { day: 130, decisions })
  recall_work(tab, "Astrid Lind")
  kept = saved_story(tab)
  expect kept.decisions.map(it => it.decision) == decisions.map(it => it.decision) + [:recall(0)]
  expect kept.decisions[3..6].all(it => it.day == 111) and Session(kept).story == kept
}
