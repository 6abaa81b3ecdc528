import test_tabs { css, wait }

import ../sim/samples { with_only }
import ../sim/session { Session }
import ../sim/story { Story }
import ../visit { open_screen, recall_work, show_screen }

with test_tabs

const mid_march = Story { day: 45 }

test "a recall does what its dialog said that it would" {
  set_time_limit(120s)
  index = Session(mid_march).project.index
  touched = index.entries.filter(entry => entry.answers.any(it => it.author == 10))

  // So far every dispute has gone to an expert, so an agreement has just its two readings.
  reopened = touched.count(entry => entry.verdict is :agreed(_, _))
  kept = touched.count(entry => entry.verdict is :ruled(_))
  expect reopened > kept > 0

  tab = open_screen(:volunteers, story: mid_march)
  tab.click("Recall Kerstin Öberg")
  wait(100ms)
  expect tab.texts(css(".effects dd")) == ["{touched.size}", "{reopened}", "{kept}"]
  promised = tab.texts(css(".forecasts p"))[1]
  tab.click("Recall their work")
  wait(100ms)
  expect tab.texts(css("#finish .detail"))
    == ["{index.published_count() - reopened} of 720 entries published"]
  expect promised.contains("by about {tab.texts(css("#finish .figure"))[0]},")
  expect tab.is_visible("Kerstin Öberg is recalled. {reopened} entries reopened.")
  expect tab.texts(css(".is-recalled b")) == ["Kerstin Öberg"]
    and tab.count(css(".recall-button")) == 14
}

test "a recall outlasts a reload" {
  set_time_limit(120s)
  tab = open_screen(:volunteers, story: mid_march)
  recall_work(tab, "Kerstin Öberg")
  published = tab.texts(css("#finish .detail"))
  tab.reload()
  show_screen(tab, :volunteers)
  expect tab.texts(css(".is-recalled b")) == ["Kerstin Öberg"]
  expect tab.texts(css("#finish .detail")) == published
}

test "backing out of a recall changes nothing, even while its forecast is on the way" {
  set_time_limit(120s)
  tab = open_screen(:volunteers, story: mid_march)
  before = tab.texts(css(".gauge p"))
  tab.click("Recall Kerstin Öberg")
  tab.click("Keep their work")
  wait(100ms)
  expect tab.texts(css(".gauge p")) == before and tab.count(css(".recall-button")) == 15
}

test "the recall dialog shows what was typed for the latest missed test" {
  project = Session(mid_march).project
  reader = project.team.first_where(it => it.temperament == :unreliable) else panic("there are two")
  miss =
    project.desks[reader.id].tests.last_where(it => not it.is_passed) else panic("they miss most")
  field =
    disputed_fields([miss.typed, miss.line.truth], :known_variants).last() else panic("it's a miss")
  tab = open_screen(:volunteers, story: mid_march)
  tab.click("Recall {reader.name}")
  expect tab.texts(css(".slip")).last() == "Read {miss.typed[field]} for {miss.line.truth[field]}."
}

test "both of the recall dialog's dates come with their odds" {
  set_time_limit(120s)
  tab = open_screen(:volunteers, story: with_only([2, 3, 4, 5, 6, 12]))
  risky = "finished by about 26 October, with 8.7% wrong. 8 of 11 rehearsals finish."
  tab.click("Recall Margit Tegnér")
  wait(100ms)
  expect tab.texts(css(".forecasts p"))[1] == "If they're recalled: {risky}"
  tab.click("Recall their work")
  tab.click("Recall Gunnel Ek")
  wait(100ms)
  expect tab.texts(css(".forecasts p"))[0] == "If they stay: {risky}"
}
