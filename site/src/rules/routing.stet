// Decides who should see an entry next.
import ./entry { Entry, Kind, VolunteerId }
import ./index { EntryId, Index }
import ./transcript { disputed_fields }

pub type Route = expert_first | by_size | third_reader | more_readers

// `borrowers` are all who are lent lines to read, and may include experts.
// `referral` is what the coordinator has asked for this one entry, and outranks the route.
// `holders` are the experts who have its line in hand.
pub data Options {
  route: Route,
  borrowers: [VolunteerId],
  referral: Kind? = none,
  holders: [VolunteerId] = [],
}

pub type Need = nothing | reader | expert | nobody_left

// An entry goes where the route sends it, unless nobody there may take it.
pub fn need_of(index: Index, id: EntryId, options: Options) -> Need {
  require 0 <= id < index.entries.size
  spec can_be_lent = any reader in options.borrowers {
    may_be_lent(index, id, options.holders, reader)
  }

  spec is_being_read = any holder in options.holders { index.refusal(id, holder, :reading) is none }
  spec can_be_ruled = any expert in index.experts {
    may_rule(index, id, expert, options.holders.has(expert))
  }

  spec has_somebody = (any reader in options.borrowers {
    index.refusal(id, reader, :reading) is none
  }) or any expert in index.experts { index.refusal(id, expert, :ruling) is none }

  spec is_published = index.entries[id].is_published()

  // An entry never waits for someone who isn't allowed to take it.
  claim if result == :reader { can_be_lent or is_being_read }
  claim if result == :expert { can_be_ruled }

  // A line that nobody may read goes to the expert who was kept back.
  claim if not is_published and not can_be_lent and can_be_ruled { result == :expert }

  // A published entry needs nobody, unless the coordinator has sent it to an expert.
  claim if is_published and result != :nothing { result == :expert and options.referral == :ruling }

  // An unpublished entry is never forgotten, or given up on while somebody could take it.
  claim if result == :nothing { is_published }
  claim (result == :nobody_left) == (not is_published and not has_somebody)

  entry = index.entries[id]
  holders = options.holders
  if entry.is_published() {
    is_referred = options.referral == :ruling and entry.verdict is :agreed(_, _)
    return if is_referred and has_free_expert(index, id, holders) { :expert } else { :nothing }
  }

  wanted = options.referral else wanted_by(options.route, entry)
  if wanted == :ruling and has_free_expert(index, id, holders) { return :expert }
  if options.borrowers.any(reader => may_be_lent(index, id, holders, reader)) { return :reader }
  if has_free_expert(index, id, holders) { return :expert }

  // Any expert who is left has the line in hand, and still finishes it.
  if has_expert_left(index, id) { :reader } else { :nobody_left }
}

// An expert may be lent a line only while another is free to rule on it.
pub fn may_be_lent(index: Index, id: EntryId, holders: [VolunteerId], reader: VolunteerId) -> Bool {
  index.refusal(id, reader, :reading) is none
    and (not index.experts.has(reader)
      or index.experts.any(
        other => other != reader and may_rule(index, id, other, holders.has(other))
      ))
}

// An expert is free to rule if the index would take their ruling, and they aren't partway through
// reading that line.
pub fn may_rule(index: Index, id: EntryId, expert: VolunteerId, has_it_in_hand: Bool) -> Bool {
  not has_it_in_hand and index.refusal(id, expert, :ruling) is none
}

fn has_free_expert(index: Index, id: EntryId, holders: [VolunteerId]) -> Bool {
  index.experts.any(expert => may_rule(index, id, expert, holders.has(expert)))
}

// Whether some expert is neither recalled nor has answered, whatever they have in hand.
pub fn has_expert_left(index: Index, id: EntryId) -> Bool {
  index.experts.any(expert => index.refusal(id, expert, :ruling) is none)
}

fn wanted_by(route: Route, entry: Entry) -> Kind {
  most_readings = match route {
    :expert_first => 2
    :by_size => if entry.reading_count() == 2 and disputed(entry).size > 1 { 2 } else { 3 }
    :third_reader => 3
    :more_readers => 5
  }

  if entry.reading_count() < most_readings { :reading } else { :ruling }
}

// The fields on which the answers that still count differ.
pub fn disputed(entry: Entry) -> List<Int> {
  texts = entry.answers.filter(answer => not answer.is_withdrawn).map(answer => answer.text)
  disputed_fields(texts, entry.strictness)
}
