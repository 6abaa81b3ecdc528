// One entry of the index: all that has been said about a line, and whether that's enough to
// publish it.
import ./spelling { Strictness }
import ./transcript { Transcript, agree, field_count }

pub type VolunteerId = Int

pub type Kind = reading | ruling

// A recalled volunteer's answers are withdrawn. They stay on the record, and count for nothing.
pub data Answer { author: VolunteerId, kind: Kind, text: Transcript, is_withdrawn: Bool = false }

pub fn Answer.stands_as(self, kind: Kind) -> Bool { @kind == kind and not @is_withdrawn }

// A verdict has no text of its own. It points at the answers that it rests on, so whatever is
// published is spelled exactly as somebody wrote it.
pub type Verdict = open | agreed(first: Int, second: Int) | ruled(by: Int)

// The test for publishing, in the words of the brief.
pub spec fn meets_test(answers: [Answer], strictness: Strictness) -> Bool {
  (any ruling in answers { ruling.kind == :ruling and not ruling.is_withdrawn })
    or any a in answers {
      any b in answers { confirm_each_other(a, b, strictness) }
    }
}

spec fn confirm_each_other(a: Answer, b: Answer, strictness: Strictness) -> Bool {
  a.kind == :reading
    and b.kind == :reading
    and not a.is_withdrawn
    and not b.is_withdrawn
    and a.author != b.author
    and agree(a.text, b.text, strictness)
}

// A verdict is open only if the test isn't met, and a ruling outranks any readings.
spec fn is_sound(verdict: Verdict, answers: [Answer], strictness: Strictness) -> Bool {
  match verdict {
    :open => not meets_test(answers, strictness)
    :ruled(by) =>
      0 <= by < answers.size and answers[by].kind == :ruling and not answers[by].is_withdrawn
    :agreed(first, second) => 0 <= first < second < answers.size
      and confirm_each_other(answers[first], answers[second], strictness)
      and every answer in answers { answer.kind != :ruling or answer.is_withdrawn }
  }
}

// The pair that was complete first wins, so that a late reading never changes what's published.
fn judge(answers: [Answer], strictness: Strictness) -> Verdict {
  claim is_sound(result, answers, strictness)

  if answers.find_where(answer => answer.stands_as(:ruling)) is some(by) { return :ruled(by) }
  for second, later in answers {
    // No pair was complete before this answer came.
    invariant every j in 0..second {
      every i in 0..j { not confirm_each_other(answers[i], answers[j], strictness) }
    }

    first = answers[..second].find_where(earlier => are_a_pair(earlier, later, strictness))
    if first is some(found) { return :agreed(found, second) }
  }

  :open
}

fn are_a_pair(a: Answer, b: Answer, strictness: Strictness) -> Bool {
  claim result == confirm_each_other(a, b, strictness)

  a.stands_as(:reading)
    and b.stands_as(:reading)
    and a.author != b.author
    and agree(a.text, b.text, strictness)
}

pub type Entry {
  pub readonly answers: List<Answer>,
  pub readonly strictness: Strictness,
  pub readonly verdict: Verdict,
}
  // Nobody answers twice, so nobody checks or settles their own reading.
  claim every later in 0..@answers.size {
    every earlier in 0..later { @answers[earlier].author != @answers[later].author }
  }
  claim is_sound(@verdict, @answers, @strictness)

pub fn Entry.new(strictness: Strictness) -> Entry {
  Entry { answers: [], strictness, verdict: :open }
}

pub fn Entry.is_published(self) -> Bool {
  claim result == meets_test(@answers, @strictness)

  @verdict != :open
}

pub fn Entry.has_answer_from(self, volunteer: VolunteerId) -> Bool {
  @answers.any(answer => answer.author == volunteer)
}

// The readings that still count.
pub fn Entry.reading_count(self) -> Int { @answers.count(answer => answer.stands_as(:reading)) }

// The texts that the entry is published with: a ruling, or both of the readings that agree, since
// those may be spelled differently.
pub fn Entry.published_texts(self) -> List<Transcript> {
  claim result.is_empty() == not meets_test(@answers, @strictness)

  // What's published is a ruling, or the very two readings that confirm each other.
  claim if @verdict is :ruled(by) { result == [@answers[by].text] }
  claim if @verdict is :agreed(a, b) { result == [@answers[a].text, @answers[b].text] }
  claim every text in result {
    any answer in @answers { answer.text == text and not answer.is_withdrawn }
  }

  match @verdict {
    :open => []
    :agreed(first, second) => [@answers[first].text, @answers[second].text]
    :ruled(by) => [@answers[by].text]
  }
}

// Each way in which the published texts spell this field.
pub fn Entry.spellings(self, field: Int) -> List<Text> {
  require 0 <= field < field_count
  claim every text in @published_texts() { result.has(text[field]) }
  claim every spelling in result {
    any text in @published_texts() { text[field] == spelling }
  }

  var spellings = List<Text>()
  for text in @published_texts() { spellings.push_unique(text[field]) }

  spellings
}

pub fn Entry.add(edit self, take answer: Answer) {
  require not @has_answer_from(answer.author)
  claim @answers == old @answers + [answer] and @strictness == old @strictness

  @answers.push(answer)
  @verdict = judge(@answers, @strictness)
}

pub fn Entry.withdraw(edit self, volunteer: VolunteerId) {
  claim @answers == without(old @answers, volunteer) and @strictness == old @strictness

  @answers = without(@answers, volunteer)
  @verdict = judge(@answers, @strictness)
}

// The same answers, with this volunteer's marked as withdrawn.
pub fn without(answers: [Answer], volunteer: VolunteerId) -> List<Answer> {
  answers.map(answer => Answer {
    ..answer,
    is_withdrawn: answer.is_withdrawn or answer.author == volunteer,
  })
}

pub fn Entry.set_strictness(edit self, strictness: Strictness) {
  claim @answers == old @answers and @strictness == strictness

  @strictness = strictness
  @verdict = judge(@answers, strictness)
}
