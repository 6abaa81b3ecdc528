import test_tabs { css, wait }

import ../sim/samples { late }
import ../visit { open_story, show_screen }

with test_tabs

test "the keyboard brings up the tip on showing the truth" {
  set_time_limit(120s)
  tab = open_story()
  tab.press_in(css("[role=tab][aria-selected=true]"), "tab")
  wait(1s)
  expect tab.is_focused("Show the truth")
  expect tab.texts(css("[role=tooltip]")) == ["Reveals what no real coordinator could know"]
}

// The plans' dots are left out, since the table beside them has the same figures.
test "every tip on every screen is on a control that can have the focus" {
  set_time_limit(120s)
  tab = open_story(story: late)
  for screen in Screen.all {
    show_screen(tab, screen)
    wait(200ms)
    expect tab.count(css("[data-tip]:not(button, input, .dot)")) == 0 < tab.count(css("[data-tip]"))
  }
}
