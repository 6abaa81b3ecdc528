import test_tabs { css, wait }
import time

import ../sim/figures { ErrorGoal }
import ../sim/plan { Plan }
import ../sim/policy { Policy }
import ../sim/samples { decided_at_takeover }
import ../sim/session { Session }
import ../sim/story { Decision, Story }
import ../visit { open_story, saved_story }

with test_tabs

test "the task is shown until the first day has passed" {
  set_time_limit(120s)
  tab = open_story()
  tab.click("How it works")
  expect tab.is_visible("The catch")
  tab.click("Close")
  tab.click("+1 day")
  expect tab.count(css(".notice")) == 0
}

test "running to the end stops the clock and gives the verdict" {
  set_time_limit(120s)
  end = Session(Story { day: 1000 })
  tab = open_story(story: Story { day: end.project.day - 2 })
  tab.click("Run")
  wait(5s)
  expect tab.is_disabled("Run") and tab.is_disabled("+1 week")
  expect tab.texts(css(".ending p")) == [
    "Late, and with too many errors. All 720 entries were published by {day_text(end.project.day)}, and {end.now().wrong} of them would mislead a family historian.",
  ]
  expect tab.texts(css("#finish .figure")) == [day_text(end.project.day)]
  tab.click("Try this parish again")
  tab.click("Start over")
  expect saved_story(tab) == Story {} and tab.texts(css(".today")) == ["1 March"]
}

test "a project that spot checks made late is told so, and when its entries were published" {
  set_time_limit(120s)
  policy = Plan.risky_fifth.applied_to(Policy { patience: 10 })
  tab = open_story(story: decided_at_takeover([:set_policy(policy)], until: 1000))
  expect tab.texts(css(".ending p")) == [
    "Late, and with too many errors. All 720 entries were published by 5 May, and 21 of them would mislead a family historian. Checking them went on until 30 June.",
  ]
}

test "under every plan, the ending dates the last entry from when it was published for good" {
  set_time_limit(120s)
  plan = Plan.all[each(0..Plan.all.size)]
  var session = Session(decided_at_takeover([:set_policy(plan.applied_to(Policy {}))]))
  while session.now().published < 720 { session.advance(1) }

  if each(false, true) { session.decide(:recall(0)) }
  while session.now().published < 720 { session.advance(1) }

  published_on = session.project.day
  session.advance(1000)
  ending = open_story(story: session.story).texts(css(".ending p"))[0]
  expect ending.contains("published by {day_text(published_on)},")
  expect ending.ends_with("until {day_text(session.project.day)}.")
    == (session.project.day > published_on)
}

test "the first parish can be won" {
  policy = Plan.risky_tenth.applied_to(Policy { patience: 10 })
  tab = open_story(
    story: decided_at_takeover([:recall(2), :recall(9), :set_policy(policy)], until: 1000)
  )
  expect tab.texts(css(".is-won b")) == ["Glad midsommar! You met both goals."]
}

test "the verdict goes by the project's own deadline and goal" {
  set_time_limit(120s)
  (day, error_goal, expected) = each<(Int, ErrorGoal, Str)>(
    (31, 4.0, "You met both goals."),
    (23, 4.0, "You met both goals."),
    (31, 3.5, "On time, but with too many errors."),
    (22, 4.0, "Accurate, but too late for the deadline."),
  )

  deadline = time.Date { year: 2027, month: 7, day }
  tab = open_story(story: Story { day: 1000, own_figures: Figures { deadline, error_goal } })
  expect tab.texts(css(".ending p")) == [
    "{expected} All 720 entries were published by 23 July, and 26 of them would mislead a family historian.",
  ]
  expect tab.count(css(".is-won")) == if expected == "You met both goals." { 1 } else { 0 }
  expect (tab.texts(css("#finish .status")) == ["On the deadline"]) == (day == 23)
}

test "with everyone recalled, nothing is published and the page says so" {
  tab = open_story(story: decided_at_takeover(List.filled_by(15, id => Decision.recall(id))))
  expect tab.has_text(css(".ending"), "Nobody who is left may take the last 720 entries")
  expect tab.texts(css(".figure")) == ["Not in sight", "–"]
  expect tab.texts(css(".count")).last() == "720 Nobody left to ask"
}

test "a stuck project isn't told that a newcomer would help if there's no room for one" {
  readers = each(29, 30)
  var session = Session(Story.opening(1, Figures { readers, experts: 6 }))
  for volunteer in 0..readers + 6 { session.decide(:recall(volunteer)) }

  expect session.project.outcome() == :stuck
  expect why_stuck(session).contains("newcomer") == (readers == 29)
}

test "starting over asks first, if there's work to lose" {
  set_time_limit(120s)
  tab = open_story(story: Story { day: 40 })
  tab.click("More")
  tab.click("New books and volunteers")
  tab.click("Cancel")
  expect saved_story(tab) == Story { day: 40 }
  tab.click("More")
  tab.click("New books and volunteers")
  tab.click("Start over")
  expect saved_story(tab).seed != 1 and tab.texts(css(".today")) == ["1 March"]
}

expect is_won(144, 14, Figures {})
  and not is_won(145, 14, Figures {})
  and not is_won(144, 15, Figures {})

expect headline(145, 14, Figures {}).starts_with("Accurate")
  and headline(144, 15, Figures {}).starts_with("On time")
