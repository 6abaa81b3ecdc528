import test_tabs { css }

import ../script/pen { handwrite }
import ../sim/parish { entries_on }
import ../sim/session { Session }
import ../sim/story { Story }
import ../sim/truth
import ../visit { open_story }

with test_tabs

test "the flow and the shelf count the entries at each stage" {
  story = Story { day: 50 }
  entries = Session(story).project.index.entries
  open = entries.filter(entry => entry.verdict == :open)
  unread = open.count(entry => entry.answers.is_empty())
  read_once = open.count(entry => entry.answers.size == 1)
  disputed = open.size - unread - read_once
  ruled = entries.count(entry => entry.answers.size == 3)
  agreed = 720 - open.size - ruled

  tab = open_story(story: story)
  expect tab.texts(css(".count")) == [
    "{unread} Unread", "{read_once} Read once", "0 For another reader", "{disputed} For an expert",
    "{agreed} Two readers agree", "{ruled} An expert ruled",
  ]
  expect tab.count(css(".leaf .stage-with_experts")) == disputed
  expect tab.count(css(".leaf .stage-ruled")) == ruled
  tab.click("A third reader")
  expect tab.texts(css(".count"))[2..4] == ["{disputed} For another reader", "0 For an expert"]
}

test "the wrong entries are marked only while the truth is shown" {
  tab = open_story()
  project = Session(Story {}).project
  wrong_on_page = entries_on(12).count(id => truth.is_wrong(project, id))
  expect tab.count(css(".wrong")) == 0
  tab.click("Show the truth")
  expect tab.count(css(".entry.wrong")) == wrong_on_page > 0
  expect tab.count(css(".leaf .wrong")) == Session(Story {}).now().wrong > 0
}

test "a page opens from the shelf, and the arrows stop at the covers" {
  tab = open_story()
  tab.click("Births 1811")
  expect tab.is_disabled("Previous page") and tab.count(css(".entry")) == 12
  tab.click("Births 1850")
  tab.click("Next page")
  expect tab.texts(css(".open-page h3")) == ["Marriages 1811"]
  expect tab.texts(css(".headings span")) == ["Date", "Groom", "His farm", "Bride", "Her farm"]
  tab.click("Marriages 1830")
  expect tab.is_disabled("Next page") and tab.is_visible("Line 12: Unread")
}

test "the handwriting is that of the open page" {
  tab = open_story()
  tab.click("Births 1812")
  line = Session(Story {}).project.parish.lines[12]
  expect tab.attribute(css(".entry:first-of-type .written > g:nth-of-type(3) .ink"), "d")
    == handwrite(line.truth[2], line.quirk + 2)
}

test "the shelf and the open page show who has a page" {
  project = Session(Story {}).project
  holders = project.team.filter(it => project.desks[it.id].sheet is not none)
  tab = open_story()
  expect tab.count(css(".leaf .holder")) == holders.size
  sheet = project.desks[holders[0].id].sheet else panic("they hold one")
  tab.click(project.parish.pages[sheet.page].title())
  expect tab.has_text(css(".open-page header p"), "with {holders[0].name}")
}
