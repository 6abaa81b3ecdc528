import ./samples { Sample }

const ada = 0
const bo = 1
const cia = 2
const expert = 3

fn published(index: Index) -> List<Bool> { index.entries.map(entry => entry.is_published()) }

test "nobody checks or settles their own reading" {
  var index = Index(1, [expert], :known_variants)
  text = Sample.carl.text()
  index.record(0, expert, :reading, text)
  expect index.record(0, expert, :reading, text) fails Refusal.has_answered
  expect index.record(0, expert, :ruling, text) fails Refusal.has_answered
  expect index.record(0, ada, :ruling, text) fails Refusal.not_an_expert
  expect published(index) == [false]
}

test "a recall reopens just the entries that rested on that reader" {
  var index = Index(5, [expert], :known_variants)
  readers = [[ada, bo][..], [ada, bo, cia][..], [bo, cia][..], [ada, bo][..], [ada][..]]
  for id, authors in readers {
    for author in authors { index.record(id, author, :reading, Sample.carl.text()) }
  }

  index.record(3, expert, :ruling, Sample.carl.text())
  expect published(index) == [true, true, true, true, false]
  expect index.resting_on(ada) == [0]
  index.recall(ada)
  expect published(index) == [false, true, true, true, false]
  expect index.record(2, ada, :reading, Sample.carl.text()) fails Refusal.recalled
  expect index.resting_on(ada).is_empty() and index.resting_on(expert) == [3]
}

type Person = Int where 0 <= it <= 4
type Step = answer(Person, Kind, Sample) | recall(Person) | set_strictness(Strictness)

// The rule for one entry, worked out afresh from what was accepted and who is recalled.
fn model_publishes(
  said: [(Person, Kind, Sample)],
  recalled: [Int],
  strictness: Strictness,
) -> Bool {
  standing = said.filter(((author, _, _)) => not recalled.has(author))
  if standing.any(((_, kind, _)) => kind == :ruling) { return true }
  names = standing.map(((_, _, sample)) => {
    if sample == :karl and strictness == :known_variants { Sample.carl } else { sample }
  })

  names.any(name => names.count(other => other == name) >= 2)
}

test "an entry follows a plain model through answers, recalls and changes of rule" (
  steps: List<Step>,
) {
  var index = Index(1, [3, 4], :known_variants)
  var said = List<(Person, Kind, Sample)>(), recalled = List<Int>()
  var strictness = Strictness.known_variants
  for step in steps {
    match step {
      :answer(author, kind, sample) => {
        is_allowed = not recalled.has(author)
          and (kind == :reading or author >= 3)
          and said.all(((other, _, _)) => other != author)
        expect (index.refusal(0, author, kind) is none) == is_allowed
        if not is_allowed { continue }
        index.record(0, author, kind, sample.text())
        said.push((author, kind, sample))
      }
      :recall(volunteer) => {
        index.recall(volunteer)
        recalled.push(volunteer)
      }
      :set_strictness(chosen) => {
        index.set_strictness(chosen)
        strictness = chosen
      }
    }

    expect published(index) == [model_publishes(said, recalled, strictness)]
  }
}
