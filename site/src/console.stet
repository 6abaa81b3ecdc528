// The running project. Every change to it goes through this file.
import storage

import ./lens
import ./sim/session { Decision, Seed, Session, Story }
import ./sim/stage { stages_of }

pub table Speed | label: Str | day_length: Duration {
  slow          | "Slow"     | 600ms
  fast          | "Fast"     | 120ms
}

live saved = storage.slot("story", Story {})

pub var session = Session(@saved.value)
pub var is_running = false
pub var speed = Speed.slow

// After every event, the project on the screen is the one that's saved. A saved day that's past the
// project's end stands for its last.
tested claim if @saved.found is some(story) {
  @session.story == Story { ..story, day: @session.story.day }
    and @session.story.day <= story.day
    and (@session.story.day == story.day or @outcome != :under_way)
} else {
  @session.story == Story {}
}

pub live outcome = @session.project.outcome()
pub live stages = stages_of(@session.project)

// The clock waits for a dialog, so that what's decided there is what was shown.
pub live is_ticking = @is_running and lens.dialog is none

task run_the_clock {
  run while @is_ticking

  loop {
    await sleep(@speed.day_length)
    advance(1)
  }
}

pub fn set_running(running: Bool) { @is_running = running }

pub fn set_speed(chosen: Speed) { @speed = chosen }

pub fn advance(days: Int) {
  @session.advance(days)
  if @outcome != :under_way { @is_running = false }
  @saved.set(@session.story)
}

pub fn decide(decision: Decision) {
  @session.decide(decision)
  @saved.set(@session.story)
}

pub fn start(seed: Seed) {
  @session = Session(Story { seed })
  @saved.set(@session.story)
}
