import json
import test_tabs { BrowserTab, css, open_tab, wait }

import ../sim/figures { Figures }
import ../sim/parish { Pages }
import ../sim/samples { decided_at_takeover, late }
import ../sim/session { Session }
import ../sim/story { Dated, Story }
import ../visit { make_expert, open_screen, plan_project, recall_work, saved_story, show_screen }

with test_tabs

const bengt = "Bengt Åkesson"
const bengt_promoted = decided_at_takeover([:promote(1)])
const starting_experts: List<Text> = ["Margit Tegnér", "Ragnar Frisk", "Ulla Cederlund"]

fn experts_shown(tab: BrowserTab) -> List<Text> { tab.texts(css(".person:has(.badge.hue-1) b")) }

// Bengt's page in hand, and what he has read, ruled on and dropped.
fn bengts_row(tab: BrowserTab) -> List<Text> {
  tab.texts(css("tbody tr:nth-child(2) :is(.person small, td:nth-child(n+2):nth-child(-n+4))"))
}

fn promotable_count(tab: BrowserTab) -> Int { tab.count(css(".promote:enabled")) }

test "a promotion is asked about first, and then shows all over the page" {
  set_time_limit(180s)
  tab = open_screen(:volunteers)
  tab.click("Show the truth")
  before = tab.screen()
  expect promotable_count(tab) == 12 and tab.texts(css(".promote"))[0] == "Make an expert…"
  tab.click("Make an expert of {bengt}")
  expect tab.is_visible("Their page, Births 1837, goes back on the shelf.")
  tab.click("Keep as a reader")
  expect tab.screen() == before and saved_story(tab) == Story {}

  make_expert(tab, bengt)
  expect saved_story(tab) == bengt_promoted and tab.is_visible("{bengt} is now an expert.")
  expect experts_shown(tab) == [Text(bengt)] + starting_experts
  expect bengts_row(tab) == ["No page in hand", "0", "0", "1"]
  expect tab.texts(css(".joining small")) == ["12 of 30", "4 of 6"]
  expect tab.is_visible("7 of 196 published are wrong")
  expect tab.texts(css(".shift"))
    == ["Today's decisions: 31 days sooner", "Today's decisions: 0.4 points worse"]
  expect tab.texts(css(".temperament"))[1] == "Careful"
  show_screen(tab, :journal)
  expect tab.texts(css(".journal .note"))[0] == "{bengt} was made an expert."
}

test "the promoted rule, are saved, are recalled like anyone, and are readers on starting over" {
  set_time_limit(240s)
  (tab, other) = (open_screen(:volunteers), open_tab("/"))
  make_expert(tab, bengt)
  for _ in 0..4 { tab.click("+1 week") }

  wait(100ms)
  before = Session(saved_story(tab)).project.index
  rulings = before.entries.count(entry => entry.has_answer_from(1))
  expect rulings > 0 and bengts_row(tab) == ["No page in hand", "0", "{rulings}", "1"]
  shown = tab.texts(css(".today, .gauge p, .person"))
  tab.reload()
  for each_tab in [tab, other] {
    show_screen(each_tab, :volunteers)
    wait(100ms)
    expect each_tab.texts(css(".today, .gauge p, .person")) == shown
  }

  other.close()
  resting = before.resting_on(1)
  tab.click("Recall {bengt}")
  expect tab.texts(css(".effects .danger")) == ["{resting.size}"] and resting.size > 0
  tab.click("Recall their work")
  after = Session(saved_story(tab)).project
  expect resting == after.all_entries().filter(id => {
    before.entries[id].is_published() != after.index.entries[id].is_published()
  })

  tab.click("More")
  tab.click("Back to 1 March")
  tab.click("Start over")
  expect experts_shown(tab) == starting_experts and not tab.is_disabled("Make an expert of {bengt}")
}

test "the promoted take one of the six places, even once recalled, and nobody's turn" {
  set_time_limit(240s)
  tab = open_screen(:volunteers, story: bengt_promoted)
  for button in ["Take on a reader", "Take on an expert", "Take on an expert"] { tab.click(button) }

  expect tab.texts(css(".person b"))[15..]
    == ["Maud Hedlund", "Sixten Almqvist", "Hedvig Lagerberg"]
  if each(false, true) { recall_work(tab, bengt) }
  expect tab.texts(css(".joining small")) == ["13 of 30", "6 of 6"]
  expect tab.count(css(".promote")) == 12 and promotable_count(tab) == 0
  expect tab.is_disabled("Take on an expert")
  show_screen(tab, :plans)
  expect tab.texts(css(".newcomers")) == ["Nobody new", "2 readers", "4 readers", "8 readers"]
}

test "the recalled and the experts have no button for a promotion, and at the finish none works" {
  set_time_limit(180s)
  tab = open_screen(:volunteers)
  recall_work(tab, "Cecilia Holm")
  expect tab.texts(css("tbody tr:not(:has(.promote)) .person b"))
    == ["Cecilia Holm"] + starting_experts

  ended = open_screen(:volunteers, story: Story { day: 172 })
  expect ended.texts(css(".today, #finish .detail")) == ["23 July", "720 of 720 entries published"]
  expect ended.count(css(".promote")) == 12 and promotable_count(ended) == 0
}

test "a team with no experts gets finished once one of its readers is promoted" {
  set_time_limit(180s)
  tab = open_screen(:volunteers)
  plan_project(tab, [
    ("Pages of births", "5"), ("Pages of marriages", "0"), ("Readers", "3"), ("Experts", "0"),
  ])

  expect tab.texts(css("#finish :is(.figure, .odds)"))
    == ["Not in sight", "4 of 11 rehearsals finish"]
  expect tab.count(css(".lone-expert")) == 0
  make_expert(tab, "Astrid Lind")
  expect tab.texts(css("#finish :is(.figure, .odds)")) == ["17 April"]
  expect tab.is_visible("A lone expert reads no new lines, since one is kept back to rule.")
  tab.click("Fast")
  tab.click("Run")
  wait(60s)
  expect tab.texts(css("#finish .detail")) == ["60 of 60 entries published"]
  project = Session(saved_story(tab)).project
  answers = project.index.entries.flat_map(entry => entry.answers)
  authors = Set.of(answers.map(it => "{it.kind.name} by {project.team[it.author].name}"))
  expect authors.keys().sorted()
    == ["reading by {bengt}", "reading by Cecilia Holm", "ruling by Astrid Lind"]
}

test "a doubtful reader who is promoted has both badges, and the table still fits" {
  set_time_limit(120s)
  tab = open_screen(:volunteers, story: decided_at_takeover([:promote(2)]))
  tab.click("Show the truth")
  expect tab.texts(css("tbody tr:nth-child(3) :is(.badge, .promote)")) == ["Expert", "Doubtful"]
  for width in [390, 1280] {
    tab.resize(width, 800)
    expect not tab.overflows_horizontally(css(".roster"))
  }
}

test "a promoted newcomer still joined as a reader, and the guide counts them as an expert" {
  set_time_limit(120s)
  tab = open_screen(:volunteers, story: late)
  tab.click("Take on a reader")
  make_expert(tab, "Maud Hedlund")
  show_screen(tab, :journal)
  expect tab.texts(css(".journal .note"))[..2]
    == ["Maud Hedlund was made an expert.", "Maud Hedlund joined as a reader."]
  tab.click("More")
  tab.click("How it works")
  expect tab.has_text(css("dialog"), "Twelve readers and four experts")
}

test "the clock waits while the page asks about a promotion" {
  set_time_limit(120s)
  tab = open_screen(:volunteers, story: late)
  tab.click("Run")
  tab.click("Make an expert of {bengt}")
  wait(3s)
  tab.click("Make an expert")
  expect saved_story(tab)
    == Story { ..late, decisions: [Dated { day: 160, decision: :promote(1) }] }
}

test "when two tabs ask about the last place at once, only the first yes takes it" {
  set_time_limit(120s)
  figures = Figures { pages: Pages { births: 2, marriages: 0 }, experts: 5 }
  (first, second) = (open_screen(:volunteers, story: Story.opening(1, figures)), open_tab("/"))
  show_screen(second, :volunteers)
  second.click("Make an expert of Astrid Lind")
  make_expert(first, bengt)
  expect second.count(css("dialog")) == 0 and promotable_count(second) == 0
  expect experts_shown(second) == experts_shown(first) and experts_shown(first)[0] == bengt
}

test "a yes promotes nobody once another tab has finished the project, or begun another unheard" {
  set_time_limit(120s)
  tab = open_screen(:volunteers, story: late)
  tab.click("Make an expert of {bengt}")
  is_heard = each(true, false)
  elsewhere = if is_heard { Story { day: 172 } } else { Story { ..late, seed: 2, day: 30 } }
  tab.store(:local, "story", json.encode(elsewhere), is_heard: is_heard)
  expect tab.is_disabled("Make an expert") == is_heard
  if not is_heard { tab.click("Make an expert") }
  expect saved_story(tab) == elsewhere and experts_shown(tab) == starting_experts
}
