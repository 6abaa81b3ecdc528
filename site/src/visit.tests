// Helpers for the page tests.
import json
import test_tabs { BrowserTab, css, open_blank_tab, wait }

import ./lens { Screen }
import ./sim/session { Story }

// Opens the page on a saved project, and waits for its forecast.
pub fn open_story(story: Story = Story {}) -> BrowserTab {
  tab = open_blank_tab()
  tab.store(:local, "story", json.encode(story))
  tab.visit("/")
  wait(100ms)
  tab
}

pub fn saved_story(tab: BrowserTab) -> Story {
  json.decode<Story>(tab.stored(:local, "story") else panic("the page has saved"))
}

pub fn show_screen(tab: BrowserTab, screen: Screen) {
  tab.click(css("[role=tab] span", text: screen.label))
}
