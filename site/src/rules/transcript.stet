// What someone makes of one line in a book, and how two of those are compared.
import ./spelling { Strictness, likeness }

pub const field_count = 5

// The fields in the order of the book's columns: a date, and then names of people and farms.
pub type Transcript = [Text; field_count]

// Two transcripts agree only if every field does.
pub fn agree(a: Transcript, b: Transcript, strictness: Strictness) -> Bool {
  claim result
    == every field in 0..field_count { likeness(a[field], b[field], strictness) != :different }

  for field in 0..field_count {
    if likeness(a[field], b[field], strictness) == :different { return false }
  }

  true
}

// A variant spelling is never counted as a mistake, however strictly readings are compared.
pub fn is_right(text: Transcript, truth: Transcript) -> Bool { agree(text, truth, :known_variants) }

// The fields in which the transcripts don't all say the same thing.
pub fn disputed_fields(transcripts: [Transcript], strictness: Strictness) -> List<Int> {
  var disputed = List<Int>()
  first = transcripts.first() else return disputed
  for field in 0..field_count {
    if transcripts.any(other => likeness(first[field], other[field], strictness) == :different) {
      disputed.push(field)
    }
  }

  disputed
}
