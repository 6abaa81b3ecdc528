// Helpers for the page tests.
import json
import test_tabs { BrowserTab, css, open_blank_tab, role, wait }

import ./lens { Screen }
import ./sim/session { Story }

// Opens the page on a saved project, and waits for its forecast.
pub fn open_story(story: Story = Story {}) -> BrowserTab {
  tab = open_blank_tab()
  tab.store(:local, "story", json.encode(story))
  tab.visit("/")
  wait(100ms)
  tab
}

// Opens the form from the menu, types over these fields, and sends it.
pub fn plan_project(tab: BrowserTab, entries: [(Str, Str)]) {
  tab.click("More")
  tab.click(role(:menuitem, "Plan our own project…"))
  for (label, text) in entries { tab.type(label, text) }

  tab.click("Start the project")
  wait(100ms)
}

pub fn saved_story(tab: BrowserTab) -> Story {
  json.decode<Story>(tab.stored(:local, "story") else panic("the page has saved"))
}

pub fn show_screen(tab: BrowserTab, screen: Screen) {
  tab.click(css("[role=tab] span", text: screen.label))
}
