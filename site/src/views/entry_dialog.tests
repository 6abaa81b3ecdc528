import test_tabs { BrowserTab, css, wait }

import ../sim/session { Session, Story }
import ../sim/stage { stages_of }
import ../visit { open_story, saved_story }

with test_tabs

// Opens the first entry that's at this stage on the day of the takeover.
fn open_first(tab: BrowserTab, stage: Stage) -> EntryId {
  project = Session(Story {}).project
  id = stages_of(project).find(stage) else panic("the first parish has one")
  tab.click(project.parish.pages[id / 12].title())
  tab.click("Line {id % 12 + 1}: {stage.label}")
  id
}

test "an entry shows each reading as it was typed, and who typed it" {
  tab = open_story()
  project = Session(Story {}).project
  answers = project.index.entries[open_first(tab, :agreed)].answers
  names = answers.map(answer => project.team[answer.author].name)
  expect tab.texts(css("dialog .author")) == names
  expect tab.texts(css("dialog .field")) == answers.flat_map(answer => answer.text.list())
  expect tab.texts(css(".verdict")) == ["Published, because {names[0]} and {names[1]} agree."]
  expect tab.is_disabled("Ask another reader") and not tab.is_disabled("Rush to an expert")
}

test "a dispute can be sent to another reader, and then rushed to an expert, once each" {
  set_time_limit(120s)
  tab = open_story()
  id = open_first(tab, :with_experts)
  expect tab.has_text(css(".verdict"), "It's waiting for an expert.")
  tab.click("Ask another reader")
  expect tab.has_text(css(".verdict"), "It's waiting for a reader.")
  expect tab.is_disabled("Ask another reader")
  tab.click("Rush to an expert")
  expect tab.has_text(css(".verdict"), "front of the experts' queue")
    and tab.is_disabled("Rush to an expert")
  expect saved_story(tab).decisions.map(it => it.decision)
    == [:refer(id, :reading), :refer(id, :ruling)]
}

test "the clock waits while a dialog is open" {
  set_time_limit(120s)
  tab = open_story()
  tab.click("Run")
  _ = open_first(tab, :unread)
  expect tab.is_visible("Nobody has handed in this line yet.")
  wait(3s)
  tab.press("escape")
  expect tab.texts(css(".today")) == ["1 March"]
  wait(700ms)
  expect tab.texts(css(".today")) == ["2 March"]
}

test "an expert who read a line is said to be barred from ruling on it" {
  var project = Project(1)
  project.record(0, 0, :reading, ["3 Maj", "Carl", "Nils", "Anna", "Hult"])
  project.record(0, 12, :reading, ["5 Maj", "Karl", "Nils", "Anna", "Holm"])
  expect explain(project, 0, :with_experts) == [
    "The readings differ on: date, farm.",
    "It's waiting for an expert.",
    "Margit Tegnér read it, and so may not rule on it.",
  ]
}
