// What a real coordinator could know about the readers. Nothing here looks at the books' truth or
// at a volunteer's hidden skill.
import ../rules/entry { VolunteerId }
import ../rules/index { EntryId }
import ../rules/transcript { is_right }
import ./parish { page_of }
import ./project { Project }

pub data Tally { missed: Int = 0, total: Int = 0 }

pub fn Tally.miss_percent(self) -> Int? {
  if @total == 0 { none } else { (200 * @missed + @total) / (2 * @total) }
}

pub fn test_tally(project: Project, volunteer: VolunteerId) -> Tally {
  tests = project.desks[volunteer].tests
  Tally { missed: tests.count(it => not it.is_passed), total: tests.size }
}

// The volunteer's readings of published entries, and how many differ from what was published.
pub fn overruled_tally(project: Project, volunteer: VolunteerId) -> Tally {
  var tally = Tally {}
  for entry in project.index.entries {
    own = entry.answers.first_where(it => it.author == volunteer and it.kind == :reading)
    reading = own else continue
    published = entry.published_texts().first() else continue
    tally.total += 1
    if not is_right(reading.text, published) { tally.missed += 1 }
  }

  tally
}

pub fn casts_doubt_on(project: Project, volunteer: VolunteerId) -> Bool {
  is_doubtful(test_tally(project, volunteer), overruled_tally(project, volunteer))
}

// A sound reader misses about a fifth of the tests, which are all smudged, and is seldom overruled.
fn is_doubtful(tests: Tally, overruled: Tally) -> Bool {
  (tests.total >= 5 and tests.missed * 10 >= tests.total * 6)
    or (overruled.total >= 20 and overruled.missed * 4 >= overruled.total)
}

// How likely an agreed entry is to be wrong, as a score that's only good for ranking. It goes by
// the state of the page, the two readers' tests, and whether anybody read it as other names or
// another date.
pub fn risk(project: Project, id: EntryId) -> F64 {
  entry = project.index.entries[id]
  :agreed(first, second) = entry.verdict else return 0.0
  agreed = entry.answers[first].text

  // Comparing is slow, and there's no need to if the agreeing pair are the only answers.
  has_dissent = entry.answers.size > 2
    and entry.answers.any(it => it.stands_as(:reading) and not is_right(it.text, agreed))
  dissent = if has_dissent { 4.0 } else { 1.0 }
  dissent * project.parish.pages[page_of(id)].condition.smudge_chance
    * likely_miss_rate(test_tally(project, entry.answers[first].author))
    * likely_miss_rate(test_tally(project, entry.answers[second].author))
}

// Everyone starts as if they'd missed one test in four, so that a single test doesn't decide.
fn likely_miss_rate(tests: Tally) -> F64 { F64(tests.missed + 1) / F64(tests.total + 4) }

// The same answers, pages and test results. The rest of a desk is left out, since it says whether a
// page has been abandoned, where the coordinator only sees a silence.
pub spec fn look_the_same(a: Project, b: Project) -> Bool {
  identical(a.index, b.index)
    and identical(a.parish.pages, b.parish.pages)
    and a.desks.size == b.desks.size
    and every id in 0..a.desks.size { identical(a.desks[id].tests, b.desks[id].tests) }
}

// Two projects that look the same to the coordinator give the same evidence, whatever their books
// really say, and however skilled or lucky their volunteers are.
pub proof fn evidence_is_blind(a: Project, b: Project, volunteer: VolunteerId, id: EntryId) {
  require look_the_same(a, b)
  require 0 <= volunteer < a.desks.size and 0 <= id < a.index.entries.size
  claim test_tally(a, volunteer) == test_tally(b, volunteer)
  claim overruled_tally(a, volunteer) == overruled_tally(b, volunteer)
  claim casts_doubt_on(a, volunteer) == casts_doubt_on(b, volunteer)
  claim identical(risk(a, id), risk(b, id))
}
