import test_tabs { css, wait }

import ../sim/session { Session, Story }
import ../visit { open_story, show_screen }

with test_tabs

test "the index lists what's published, and a modern spelling finds an old one" {
  records = records_of(Session(Story {}).project)
  tab = open_story()
  show_screen(tab, :index)
  expect tab.texts(css(".people")) == records[..25].map(it => it.people)
  expect tab.texts(css("tbody td"))
    == records[..25].flat_map(it => ["{it.year}", it.date, it.event, it.people, it.farm, it.basis])

  tab.type(css("input[type=search]"), "Kvarntorp")
  wait(1s)
  at_the_mill = records.filter(it => it.farm.contains("varntorp"))
  expect at_the_mill.any(it => it.farm == "Qvarntorp")
  expect tab.texts(css(".people")) == at_the_mill.map(it => it.people)
  expect tab.texts(css("tbody td:nth-child(5)")) == at_the_mill.map(it => it.farm)

  tab.click("Download all")
  expect tab.downloads().map(file => file.text()) == [as_csv(records)]
  tab.click(css("tbody tr:first-child .people"))
  expect tab.texts(css("dialog h2"))[0]
    .ends_with("{at_the_mill[0].year}, line {at_the_mill[0].id % 12 + 1}")
}
