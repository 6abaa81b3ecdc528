// The running project. Every change to it goes through this file, and every tab shows the same one.
import storage
import widgets/toasts

import ./lens
import ./sim/figures { Figures }
import ./sim/session { Session }
import ./sim/stage { stages_of }
import ./sim/story { Decision, Seed, Story }

pub table Speed | label: Str | day_length: Duration {
  slow          | "Slow"     | 600ms
  fast          | "Fast"     | 120ms
}

live saved =
  storage.slot("story", Story {}, from_text: Story.read, on.outside_change: follow_another_tab())

pub var session = Session(@saved.value)

// This goes up whenever the project is started over, here or in another tab.
pub var run_number = 0
pub var is_running = false
pub var speed = Speed.slow

// After every event, the project on the screen is the one that's saved.
tested claim if @saved.found is some(story) { @session.is_saved_as(story) }

pub live has_lost_the_save = @saved.is_unreadable and @session.story == Story {}
pub live figures = @session.story.figures()
pub live opening_day = @session.story.as_it_opened().day
pub live outcome = @session.project.outcome()
pub live stages = stages_of(@session.project)

// The page that was last turned to may be past the end of this project's books.
pub live open_page = min(lens.page, @session.project.parish.pages.size - 1)

// The clock waits for a dialog, so that what's decided there is what was shown.
pub live is_ticking = @is_running and lens.dialog is none

task run_the_clock {
  run while @is_ticking

  loop {
    await sleep(@speed.day_length)
    advance(1)
  }
}

pub fn set_running(running: Bool) { @is_running = running }

pub fn set_speed(chosen: Speed) { @speed = chosen }

pub fn advance(days: Int) {
  if not was_up_to_date() { return }
  @session.advance(days)
  if @outcome != :under_way { @is_running = false }
  @saved.set(@session.story)
}

// Returns false, and decides nothing, if what the coordinator was looking at was out of date.
pub fn decide(decision: Decision) -> ignorable Bool {
  if not was_up_to_date() { return false }
  @session.decide(decision)
  @saved.set(@session.story)
  true
}

pub fn has_anything_to_lose() -> Bool {
  @saved.read_again()
  @session.story != @session.story.as_it_opened()
}

pub fn start(seed: Seed, own_figures: Figures?) {
  @session = Session(Story.opening(seed, own_figures))
  @run_number += 1
  @saved.set(@session.story)
}

// A browser doesn't tell a frozen tab what the others save, so this catches up if need be.
fn was_up_to_date() -> Bool {
  shown = copy @session.story
  @saved.read_again()
  if @session.story == shown { return true }
  toasts.show("The project had gone on in another tab. This is where it stands now.")
  false
}

fn follow_another_tab() {
  story = @saved.found else return
  @is_running = false  // Two clocks would save over each other.
  if @session.story.change_to(story) is :waited(days) {
    // A replay for each tick of the other tab's clock would be too slow.
    @session.advance(days)
    return
  }

  // A replay may move an old save's dates, so the story on the screen is compared with its result.
  shown = copy @session.story
  @session = Session(story)
  if shown.change_to(@session.story) == :started_over { @run_number += 1 }
  lens.close()  // A dialog may be about a volunteer or a parish that has gone.
}
