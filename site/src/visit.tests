// Helpers for the page tests.
import json
import test_tabs { BrowserTab, css, open_blank_tab, role, wait }

import ./lens { Screen }
import ./sim/story { Story }

// Opens the page on a saved project, and waits for its forecast.
pub fn open_story(story: Story = Story {}) -> BrowserTab {
  tab = open_blank_tab()
  tab.store(:local, "story", json.encode(story))
  tab.visit("/")
  wait(100ms)
  tab
}

// Opens the form from the menu, types over these fields, and sends it.
pub fn plan_project(tab: BrowserTab, entries: [(Str, Str)]) {
  tab.click("More")
  tab.click(role(:menuitem, "Plan our own project…"))
  for (label, text) in entries { tab.type(label, text) }

  tab.click("Start the project")
  wait(100ms)
}

pub fn saved_story(tab: BrowserTab) -> Story {
  json.decode<Story>(tab.stored(:local, "story") else panic("the page has saved"))
}

pub fn show_screen(tab: BrowserTab, screen: Screen) {
  tab.click(css("[role=tab] span", text: screen.label))
}

// Opens a saved project at this screen, and waits for the rows of Plans too.
pub fn open_screen(screen: Screen, story: Story = Story {}) -> BrowserTab {
  tab = open_story(story: story)
  show_screen(tab, screen)
  wait(200ms)
  tab
}

// Presses the volunteer's button on the Volunteers screen, and says yes.
pub fn recall_work(tab: BrowserTab, name: Str) {
  tab.click("Recall {name}")
  tab.click("Recall their work")
}

// The same for a promotion, and waits for the forecast.
pub fn make_expert(tab: BrowserTab, name: Str) {
  tab.click("Make an expert of {name}")
  tab.click("Make an expert")
  wait(100ms)
}

// All that the gauges say or draw of a forecast.
pub fn forecast_on_gauges(tab: BrowserTab) -> List<Text> {
  tab.texts(css("#finish .figure, .gauge :is(.status, .shift)"))
    + List.filled(tab.count(css(".gauge .future")), "a dashed line")
}

// The chart's dots, and the figures in both tables.
pub fn forecasts_on_plans(tab: BrowserTab) -> List<Text> {
  tab.texts(css(".dot, td :is(.day, .odds, .wrong, .finish, .chances, .rate)"))
}
