const carl: Transcript = ["3 Maj", "Carl", "Nils Ersson", "Anna Larsdotter", "Ekeby"]
const karl: Transcript = ["3 Maj", "Karl", "Nils Eriksson", "Anna Larsdotter", "Ekeby"]

test "a slip in any one field is a dispute about that field" {
  for field in 0..field_count {
    var slipped = copy karl
    slipped[field] = "?"
    expect not agree(carl, slipped, :known_variants)
    expect disputed_fields([carl, karl, slipped], :known_variants) == [field]
  }
}

test "variants are disputes only when they aren't allowed" {
  expect agree(carl, karl, :known_variants)
  expect not agree(carl, karl, :letter_for_letter)
  expect disputed_fields([carl, karl], :known_variants).is_empty()
  expect disputed_fields([carl, karl], :letter_for_letter) == [1, 2]
}

expect disputed_fields([], :known_variants).is_empty()
