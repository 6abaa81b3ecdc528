// Helpers for the page tests.
import json
import test_tabs { BrowserTab, open_blank_tab, wait }

import ./sim/session { Story }

// Opens the page on a saved project, and waits for its forecast.
pub fn open_story(story: Story = Story {}) -> BrowserTab {
  tab = open_blank_tab()
  tab.store(:local, "story", json.encode(story))
  tab.visit("/")
  wait(100ms)
  tab
}

pub fn saved_story(tab: BrowserTab) -> Story {
  json.decode<Story>(tab.stored(:local, "story") else panic("the page has saved"))
}
