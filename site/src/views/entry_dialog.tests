import test_tabs { BrowserTab, css, wait }

import ../rules/spelling { modernized }
import ../sim/figures { Figures }
import ../sim/parish { Pages }
import ../sim/samples { a_reader, decided_at_takeover, with_only }
import ../sim/session { Session }
import ../sim/stage { stages_of }
import ../sim/story { Story }
import ../visit { open_story, saved_story }

with test_tabs

fn open_entry(tab: BrowserTab, id: EntryId, stage: Stage) {
  tab.click(Project(1).parish.pages[id / 12].title())
  tab.click("Line {id % 12 + 1}: {stage.label}")
}

// Opens the first entry that's at this stage on the day of the takeover.
fn open_first(tab: BrowserTab, stage: Stage) -> EntryId {
  project = Session(Story {}).project
  id = stages_of(project).find(stage) else panic("the first parish has one")
  open_entry(tab, id, stage)
  id
}

test "an entry shows each reading as it was typed, and who typed it" {
  tab = open_story()
  project = Session(Story {}).project
  answers = project.index.entries[open_first(tab, :agreed)].answers
  names = answers.map(answer => project.team[answer.author].name)
  expect tab.texts(css("dialog .author")) == names
  expect tab.texts(css("dialog .field")) == answers.flat_map(answer => answer.text.list())
  expect tab.texts(css(".verdict")) == ["Published, because {names[0]} and {names[1]} agree."]
  expect tab.is_disabled("Ask another reader") and not tab.is_disabled("Rush to an expert")
}

test "a dispute can be sent to another reader, and then rushed to an expert, once each" {
  set_time_limit(120s)
  tab = open_story()
  id = open_first(tab, :with_experts)
  expect tab.has_text(css(".verdict"), "It's waiting for an expert.")
  tab.click("Ask another reader")
  expect tab.has_text(css(".verdict"), "It's waiting for a reader.")
  expect tab.is_disabled("Ask another reader")
  tab.click("Rush to an expert")
  expect tab.has_text(css(".verdict"), "front of the experts' queue")
    and tab.is_disabled("Rush to an expert")
  expect saved_story(tab).decisions.map(it => it.decision)
    == [:refer(id, :reading), :refer(id, :ruling)]
}

test "the clock waits while a dialog is open" {
  set_time_limit(120s)
  tab = open_story()
  tab.click("Run")
  _ = open_first(tab, :unread)
  expect tab.is_visible("Nobody has handed in this line yet.")
  wait(3s)
  tab.press("escape")
  expect tab.texts(css(".today")) == ["1 March"]
  wait(700ms)
  expect tab.texts(css(".today")) == ["2 March"]
}

test "an expert who read a line is said to be barred from ruling on it" {
  var project = Project(1)
  project.record(0, 0, :reading, ["3 Maj", "Carl", "Nils", "Anna", "Hult"])
  project.record(0, 12, :reading, ["5 Maj", "Karl", "Nils", "Anna", "Holm"])
  expect explain(project, 0, :with_experts) == [
    "The readings differ on: date, farm.",
    "It's waiting for an expert.",
    "Margit Tegnér read it, and so may not rule on it.",
  ]
}

test "a ruling and a recalled reading are shown as they were spelled" {
  story = decided_at_takeover([:recall(9)])
  entries = Session(story).project.index.entries
  id = entries.find_where(entry => {
    entry.verdict == :ruled(2)
      and entry.answers[0].is_withdrawn
      and entry.answers.all(answer => answer.text.any(field => modernized(field) != field))
  }) else panic("the first parish has one")

  tab = open_story(story: story)
  open_entry(tab, id, :ruled)
  expect tab.texts(css("dialog .field")) == entries[id].answers.flat_map(it => it.text.list())
  expect tab.texts(css("dialog .role")) == ["Recalled", "Reading", "Ruling, published"]
}

test "an entry is said to be wrong, and shown as the book has it, only while the truth is shown" {
  project = Session(Story {}).project
  id = project.all_entries().first_where(it => truth.is_wrong(project, it))
    else panic("the first parish has one")
  tab = open_story()
  open_entry(tab, id, :agreed)
  expect not tab.has_text(css(".verdict"), "wrong") and tab.count(css("dialog .truth")) == 0
  tab.press("escape")
  tab.click("Show the truth")
  open_entry(tab, id, :agreed)
  expect tab.has_text(css(".verdict"), "It's wrong, though.")
  expect tab.texts(css("dialog .truth")) == project.parish.lines[id].truth.list()
}

test "another reader can't be asked for when that could only be the last free expert" {
  set_time_limit(120s)
  var session = Session(with_only([0, 1, 12], plan: :read_too))
  while not stages_of(session.project).has(:with_experts) { session.advance(1) }

  id = stages_of(session.project).find(:with_experts) else panic("the loop found one")
  tab = open_story(story: session.story)
  open_entry(tab, id, :with_experts)
  expect tab.has_text(css(".verdict"), "It's waiting for an expert.")
  expect tab.is_disabled("Ask another reader") and not tab.is_disabled("Rush to an expert")
}

// Births 1813, line 8, where both readers typed Katarina Karlsdotter for Catharina Carlsdotter.
const catharina = 31

// Births 1819, line 3, where one reader kept Gustaf and the other kept Eric Månsson.
const gustaf = 98

test "an entry is said to have lost the book's spelling only while the truth is shown" {
  set_time_limit(120s)
  tab = open_story()
  open_entry(tab, catharina, :agreed)
  expect not tab.has_text(css(".verdict"), "spelling")
  tab.press("escape")
  tab.click("Show the truth")
  open_entry(tab, catharina, :agreed)
  expect tab.has_text(css(".verdict"), "It's right, but has lost the book's spelling.")
  expect not tab.has_text(css(".verdict"), "wrong")
  tab.press("escape")
  open_entry(tab, gustaf, :agreed)
  expect ["Gustaf", "Gustav", "Eric Månsson", "Erik Månsson"].all(name => tab.is_visible(name))
  expect not tab.has_text(css(".verdict"), "spelling")
}

test "an expert's ruling brings the book's spelling back" {
  set_time_limit(120s)
  tab = open_story()
  tab.click("Show the truth")
  open_entry(tab, catharina, :agreed)
  tab.click("Rush to an expert")
  tab.press("escape")
  tab.click("+1 day")
  open_entry(tab, catharina, :ruled)
  ruling = tab.texts(css("dialog tr:nth-child(3) :is(.role, .field)"))
  expect ruling[0] == "Ruling, published" and ruling[4] == "Catharina Carlsdotter"
  expect not tab.has_text(css(".verdict"), "spelling")
}

test "every answer is listed, even when 29 readers have each been recalled in turn" {
  set_time_limit(120s)
  figures = Figures { pages: Pages { births: 1, marriages: 0 }, readers: 2, experts: 0 }
  var session = Session(Story.opening(1, figures))
  session.decide(:recall(0))
  for reader in 1..30 {
    session.advance(1000)
    session.decide(:recall(reader))
    session.decide(a_reader)
  }

  expect session.project.index.entries[0].answers.size == 29
  tab = open_story(story: session.story)
  tab.click(css(".entry:first-of-type"))
  expect tab.count(css(".answers .author")) == 29
}
