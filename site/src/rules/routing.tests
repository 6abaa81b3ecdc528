import ./samples { Sample }
import ./transcript { Transcript }

const borrowers = [0, 1, 2, 3, 4, 5]
const expert = 9

// One entry, which readers 0, 1, 2 and so on have read.
fn read_as(texts: [Transcript]) -> Index {
  var index = Index(1, [expert], :known_variants)
  for author, text in texts { index.record(0, author, :reading, text) }

  index
}

fn needs_by_route(index: Index) -> List<Need> {
  Route.all.map(route => need_of(index, 0, Options { route, borrowers }))
}

fn named(child: Str, farm: Str = "Ekeby") -> Transcript { ["3 Maj", child, "Nils", "Anna", farm] }

test "every route starts with two readers, and ends when they agree" {
  expect needs_by_route(read_as([])) == [:reader, :reader, :reader, :reader]
  expect needs_by_route(read_as([named("A")])) == [:reader, :reader, :reader, :reader]
  expect needs_by_route(read_as([named("A"), named("A")])).all(need => need == :nothing)
}

test "the routes differ in how long a dispute stays with the readers" {
  one_field = read_as([named("A"), named("B")])
  expect needs_by_route(one_field) == [:expert, :reader, :reader, :reader]
  two_fields = read_as([named("A"), named("B", farm: "Hult")])
  expect needs_by_route(two_fields) == [:expert, :expert, :reader, :reader]
  three = read_as(["A", "B", "C"].map(child => named(child)))
  expect needs_by_route(three) == [:expert, :expert, :expert, :reader]
  five = read_as(["A", "B", "C", "D", "E"].map(child => named(child)))
  expect needs_by_route(five).all(need => need == :expert)
}

test "a referral outranks the route, and can have an agreed entry checked" {
  dispute = read_as([named("A"), named("B")])
  expect need_of(dispute, 0, Options { route: :expert_first, borrowers, referral: :reading })
    == :reader
  to_expert = Options { route: :more_readers, borrowers, referral: :ruling }
  expect need_of(dispute, 0, to_expert) == :expert
  var agreed = read_as([named("A"), named("A")])
  expect need_of(agreed, 0, to_expert) == :expert
  agreed.record(0, expert, :ruling, named("A"))
  expect need_of(agreed, 0, to_expert) == :nothing
}

test "a dispute that the only expert has read goes to a reader, while there is one" {
  var index = read_as([Sample.carl.text()])
  index.record(0, expert, :reading, Sample.lars.text())
  expect need_of(index, 0, Options { route: :expert_first, borrowers }) == :reader
  expect need_of(index, 0, Options { route: :expert_first, borrowers: [0] }) == :nobody_left
}

test "an entry that has run out of readers goes to an expert" {
  expect need_of(read_as([named("A")]), 0, Options { route: :more_readers, borrowers: [0] })
    == :expert
}

test "an expert is lent a line only while another is free for it" {
  var index = Index(1, [7, 8, 9], :known_variants)
  expect may_be_lent(index, 0, [8], 7) and not may_be_lent(index, 0, [8, 9], 7)
  index.record(0, 8, :reading, named("A"))
  expect may_be_lent(index, 0, [], 7) and not may_be_lent(index, 0, [9], 7)
  index.recall(9)
  expect not may_be_lent(index, 0, [], 7) and may_be_lent(index, 0, [], 0)
}

test "a line that only the last free expert could read goes to them for a ruling" {
  options = Options { route: :more_readers, borrowers: [0, expert] }
  expect need_of(read_as([named("A")]), 0, options) == :expert
  expect need_of(read_as([named("A")]), 0, Options { ..options, referral: :reading }) == :expert
}

test "a line in the last expert's hand waits for their reading, and not for their ruling" {
  options = Options { route: :expert_first, borrowers: [0, 1], holders: [expert] }
  expect need_of(read_as([named("A"), named("B")]), 0, options) == :reader
}
