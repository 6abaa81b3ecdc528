import ./parish { Pages }
import ./samples { a_reader, an_expert, decided_at_takeover }

test "a save is read only if its project has the volunteers and the entries that it names" {
  small = Story.opening(1, Figures { pages: Pages { births: 0, marriages: 25 }, readers: 5 })
  (story, team_size, entry_count) = each((Story {}, 15, 720), (small, 8, 300))
  for past in [0, 1] {
    (volunteer, entry) = (team_size - 1 + past, entry_count - 1 + past)
    for decision in [Decision.recall(volunteer), :plant_tests(volunteer), :refer(entry, :ruling)] {
      saved = Story { ..story, decisions: [Dated { day: story.day, decision }] }
      expect Story.read(json.encode(saved)) == if past == 0 { some(saved) } else { none }
    }
  }
}

// Whether a save with these decisions comes back as it was written.
fn can_be_read(decisions: [Decision]) -> Bool {
  story = decided_at_takeover(decisions)
  Story.read(json.encode(story)) == story
}

test "a save may name a newcomer only once they've joined, and may not pass the limits" {
  expect can_be_read([a_reader, :recall(15)]) and not can_be_read([:recall(15), a_reader])
  all_that_fit = Decision.take_on(Newcomers { readers: 18, experts: 3 })
  expect can_be_read([all_that_fit, :recall(35)])
  expect not can_be_read([all_that_fit, each(a_reader, an_expert)])
}

test "a save may promote only a reader who is there and isn't recalled, within the limit" {
  first_expert = 12
  both = Decision.take_on(Newcomers { readers: 1, experts: 1 })
  expect can_be_read([:promote(11), :recall(11), both, :promote(15), :recall(16)])
  expect can_be_read([:promote(0), :promote(1), :promote(2)])
  expect not can_be_read(
    each<List<Decision>>(
      [:promote(first_expert)],
      [:promote(15)],
      [both, :promote(16)],
      [:promote(0), :promote(0)],
      [:recall(0), :promote(0)],
      [:promote(0), :recall(15)],
      [:promote(0), :promote(1), :promote(2), :promote(3)],
      [:promote(0), :promote(1), :promote(2), an_expert],
    )
  )
}

test "another tab's story has only waited if nothing but its day has gone on" {
  recall = decided_at_takeover([:recall(2)])
  expect recall.change_to(recall) == :waited(0)
  expect recall.change_to(Story { ..recall, day: takeover_day + 3 }) == :waited(3)
  expect recall.change_to(decided_at_takeover([:recall(2), :recall(9)], until: 40)) == :decided
  for other in [
    Story { ..recall, day: takeover_day - 1 },
    Story { ..recall, seed: 2, day: 40 },
    decided_at_takeover([:recall(9)], until: 40),
  ] {
    expect recall.change_to(other) == :started_over
  }
}

test "one more move of a slider on the same day isn't taken for starting over" {
  [first, second] = [5, 6].map(patience => decided_at_takeover([:set_policy(Policy { patience })]))
    else panic("there are two")
  expect first.change_to(second) == :decided
}
