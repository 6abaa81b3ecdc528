import test_tabs { css, wait }

import ../visit { open_story }

with test_tabs

test "the keyboard brings up the tip on showing the truth" {
  tab = open_story()
  tab.press_in(css("[role=tab][aria-selected=true]"), "tab")
  wait(1s)
  expect tab.is_focused("Show the truth")
  expect tab.texts(css("[role=tooltip]")) == ["Reveals what no real coordinator could know"]
}
