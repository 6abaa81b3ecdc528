import test_tabs { css, open_tab }

import ./visit { show_screen }

with test_tabs

test "a recall outlasts a click in a tab that was opened before it" {
  set_time_limit(120s)
  (first, second) = (open_tab("/"), open_tab("/"))
  show_screen(first, :volunteers)
  first.click("Recall Joakim Dahl")
  first.click("Recall their work")
  second.click("+1 day")
  first.reload()
  show_screen(first, :volunteers)
  expect first.texts(css(".is-recalled b")) == ["Joakim Dahl"]
  expect first.texts(css(".today")) == ["2 March"]
}
