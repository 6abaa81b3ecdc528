import test_tabs { css, wait }

import ../sim/session { Session }
import ../sim/story { Story }
import ../visit { open_screen, recall_work, show_screen }

with test_tabs

test "the index lists what's published, and a modern spelling finds an old one" {
  records = records_of(Session(Story {}).project)
  tab = open_screen(:index)
  expect tab.texts(css(".people")) == records[..25].map(it => it.people)
  expect tab.texts(css("tbody td"))
    == records[..25].flat_map(it => ["{it.year}", it.date, it.event, it.people, it.farm, it.basis])

  tab.type(css("input[type=search]"), "Kvarntorp")
  wait(1s)
  at_the_mill = records.filter(it => it.farm.contains("varntorp"))
  expect at_the_mill.any(it => it.farm == "Qvarntorp")
  expect tab.texts(css(".people")) == at_the_mill.map(it => it.people)
  expect tab.texts(css("tbody td:nth-child(5)")) == at_the_mill.map(it => it.farm)

  tab.click("Download all")
  expect tab.downloads().map(file => file.text()) == [as_csv(records)]
  tab.click(css("tbody tr:first-child .people"))
  expect tab.texts(css("dialog h2"))[0]
    .ends_with("{at_the_mill[0].year}, line {at_the_mill[0].id % 12 + 1}")
}

test "every known variant is listed" {
  tab = open_screen(:index)
  tab.click(css("summary"))
  listed = tab.texts(css(".variants li"))
  expect listed == spelling.variants.map(group => group.join(" = "))
  expect listed.has("Jakob = Jacob") and listed.has("Kvarntorp = Qvarntorp = Qwarntorp")
}

test "a wrong entry is marked only while the truth is shown" {
  project = Session(Story {}).project
  wrong = records_of(project).first_where(it => truth.is_wrong(project, it.id))
    else panic("there are some")
  tab = open_screen(:index)
  tab.type(css("input[type=search]"), wrong.people)
  wait(1s)
  expect tab.texts(css(".people")) == [wrong.people] and not tab.is_visible("Wrong")
  tab.click("Show the truth")
  expect tab.is_visible("Wrong")
}

test "a recall takes the reopened entries out of the downloaded file, and leaves the rest" {
  set_time_limit(120s)
  project = Session(Story {}).project
  reopened = project.index.resting_on(9)
  tab = open_screen(:volunteers)
  recall_work(tab, "Joakim Dahl")
  show_screen(tab, :index)
  tab.click("Download all")
  expect not reopened.is_empty()
  expect tab.downloads().map(file => file.text())
    == [as_csv(records_of(project).filter(it => not reopened.has(it.id)))]
}

test "the book's spelling finds an entry that both readers modernized" {
  set_time_limit(120s)
  expect Session(Story {}).project.parish.lines[31].truth[3] == "Catharina Carlsdotter"
  tab = open_screen(:index)
  tab.type(css("input[type=search]"), "Hans Catharina Carlsdotter Linden")
  wait(1s)
  expect tab.texts(css(".people")) == ["Hans, child of Andreas Larsson and Katarina Karlsdotter"]
}

test "a lost spelling is marked only while the truth is shown, and never in the download" {
  set_time_limit(120s)
  tab = open_screen(:index)
  tab.type(css("input[type=search]"), "Hans Catharina Carlsdotter Linden")
  wait(1s)
  expect tab.count(css(".people")) == 1 and tab.count(css("td .badge")) == 0
  tab.click("Download all")
  tab.click("Show the truth")
  expect tab.texts(css("td .badge")) == ["Spelling lost"]
  tab.click("Download all")
  [hidden, shown] = tab.downloads().map(file => file.text()) else panic("there were two downloads")
  expect hidden == shown

  tab.type(css("input[type=search]"), "1819 Gustaf Eric Månsson")
  wait(1s)
  expect tab.count(css(".people")) == 1 and tab.count(css("td .badge")) == 0
}
