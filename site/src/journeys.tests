// Whole jobs in the first parish, done by the page's own controls. Every figure is pinned, so these
// notice a change anywhere between the simulation and the screen.
import test_tabs { BrowserTab, becomes_true, css, wait }

import ./visit { make_expert, open_screen, plan_project, recall_work, show_screen }

with test_tabs

fn run_to_the_end(tab: BrowserTab) {
  tab.click("Fast")
  tab.click("Run")
  expect becomes_true(60s, () => tab.count(css(".ending")) == 1)
  wait(100ms)
}

fn today(tab: BrowserTab) -> Text { tab.texts(css(".today"))[0] }

// What the Volunteers screen has for this person under this heading.
fn figure(tab: BrowserTab, name: Str, heading: Str) -> Text {
  row = tab.texts(css(".person b")).find(name) else panic("they're on the team")
  tab.texts(css("td[data-label='{heading}']"))[row]
}

fn open_line(tab: BrowserTab, page: Str, line: Int) {
  show_screen(tab, :books)
  tab.click(page)
  tab.click(css(".entry:nth-of-type({line})"))
}

// README.md walks through this one.
test "recalling the two doubtful readers on a first visit meets both goals" {
  set_time_limit(240s)
  tab = open_screen(:volunteers)
  forecast = css("#finish .figure, #errors .status")
  expect tab.texts(forecast) == ["13 July", "3.6% at the finish, goal 2%"]
  for (name, reopened) in [("Cecilia Holm", "26"), ("Joakim Dahl", "38")] {
    tab.click("Recall {name}")
    expect tab.texts(css(".effects .danger")) == [reopened]
    tab.click("Recall their work")
  }

  wait(100ms)
  expect tab.texts(forecast) == ["14 June", "1.1% at the finish, goal 2%"]
  run_to_the_end(tab)
  expect tab.texts(css(".ending p")) == [
    "Glad midsommar! You met both goals. All 720 entries were published by 7 June, and 11 of them would mislead a family historian.",
  ]
}

test "Plans marks the row that's just under the error goal, and not the one just over it" {
  set_time_limit(120s)
  tab = open_screen(:plans)
  plan_project(tab, [
    ("Pages of births", "13"), ("Pages of marriages", "0"), ("Readers", "4"), ("Experts", "3"),
  ])

  wait(200ms)
  expect tab.texts(css("td :is(.newcomers, .finish, .chances, .rate)"))[..8] == [
    "Nobody new", "3 April", "11 of 11 rehearsals finish", "2.0%",
    "1 expert", "31 March", "11 of 11 rehearsals finish", "2.0%",
  ]
  expect tab.texts(css("tr:has(.badge) .newcomers")) == ["1 expert"]
}

test "recalling an expert after plan G changes the text of an entry that stays published" {
  set_time_limit(240s)
  tab = open_screen(:plans)
  tab.click("Adopt plan G")
  run_to_the_end(tab)
  expect today(tab) == "8 July" and tab.is_visible("23 of 720 published are wrong")
  published_farm = css("dialog td:last-child :is(.ruling, .published_reading)")
  open_line(tab, "Births 1822", 4)
  expect tab.texts(published_farm) == ["Näsby"]
  tab.click("Close")

  show_screen(tab, :volunteers)
  tab.click("Recall Margit Tegnér")
  expect tab.texts(css(".effects dd")) == ["64", "29", "35"]
  tab.click("Recall their work")
  expect tab.is_visible("38 of 691 published are wrong")
  open_line(tab, "Births 1822", 4)
  expect tab.texts(published_farm) == ["Norrby", "Norrby"]
}

test "a poor reader's rulings as an expert count against those she overrules, and not against her" {
  set_time_limit(120s)
  tab = open_screen(:volunteers)
  plan_project(tab, [
    ("Pages of births", "10"), ("Pages of marriages", "0"), ("Readers", "3"), ("Experts", "0"),
  ])

  make_expert(tab, "Cecilia Holm")
  run_to_the_end(tab)
  expect today(tab) == "22 June" and tab.is_visible("6 of 120 published are wrong")
  expect ["Ruled", "Tests missed", "Overruled"].map(it => figure(tab, "Cecilia Holm", it))
    == ["8", "None yet", "None yet"]
  expect tab.texts(css("tbody tr:nth-child(3) :is(b, .badge)")) == ["Cecilia Holm", "Expert"]
  expect figure(tab, "Astrid Lind", "Overruled") == "7 of 120"
  expect figure(tab, "Bengt Åkesson", "Overruled") == "6 of 120"
}

test "a new expert may rule on a line that he read but never handed in" {
  set_time_limit(240s)
  tab = open_screen(:volunteers)
  expect tab.texts(css(".person small"))[1] == "Births 1837, 4 of 12 lines"
  make_expert(tab, "Bengt Åkesson")
  run_to_the_end(tab)
  open_line(tab, "Births 1837", 4)
  expect tab.texts(css(".verdict")) == ["Published on a ruling by Bengt Åkesson."]
  expect tab.texts(css("dialog :is(.author, .role)"))
    == ["Astrid Lind", "Reading", "Gunnel Ek", "Reading", "Bengt Åkesson", "Ruling, published"]
}

test "tests that were planted for a reader are still taken once he's an expert" {
  set_time_limit(120s)
  tab = open_screen(:volunteers)
  tab.click("Plant tests for Bengt Åkesson")
  make_expert(tab, "Bengt Åkesson")
  tab.click("+1 week")
  expect today(tab) == "8 March" and tab.texts(css(".plant"))[1] == "6 tests waiting"
  tab.click("+1 week")
  expect today(tab) == "15 March" and figure(tab, "Bengt Åkesson", "Tests missed") == "0 of 6"
  expect figure(tab, "Bengt Åkesson", "Ruled") == "1"
}

test "a project with new checking, a promoted newcomer and a recall goes on after a reload" {
  set_time_limit(240s)
  tab = open_screen(:volunteers)
  tab.click("It depends on the dispute")
  tab.type("Spot-check agreed entries", "10")
  for control in ["Check the riskiest first", "Read pages when idle", "Take on a reader"] {
    tab.click(control)
  }

  make_expert(tab, "Maud Hedlund")
  for _ in 0..2 { tab.click("+1 week") }

  recall_work(tab, "Joakim Dahl")
  tab.reload()
  expect today(tab) == "15 March"
  show_screen(tab, :volunteers)
  run_to_the_end(tab)
  expect today(tab) == "5 June"
  expect tab.texts(css("#errors :is(.detail, .lost)"))
    == ["22 of 720 published are wrong", "12 more have lost the book's spelling"]
  expect ["Read", "Ruled"].map(it => figure(tab, "Maud Hedlund", it)) == ["43", "22"]
}
