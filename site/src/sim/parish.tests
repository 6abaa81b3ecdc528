test "a seed always gives the same books, and another seed gives others" {
  expect Parish(1) == Parish(1) and Parish(1) != Parish(2)
}

test "there are forty years of births and twenty of marriages" {
  parish = Parish(1)
  expect parish.lines.size == 720
  expect [0, 39, 40, 59].map(at => parish.pages[at].title())
    == ["Births 1811", "Births 1850", "Marriages 1811", "Marriages 1830"]
}

test "each book runs from 1811, and a page reads the same whichever others are indexed" (
  wanted: Pages,
) {
  set_time_limit(120s)
  (parish, whole) =
    (Parish(1, wanted: wanted), Parish(1, wanted: Pages { births: 80, marriages: 80 }))
  expect parish.pages.map(page => page.title())
    == List.filled_by(wanted.births, at => "Births {1811 + at}")
      + List.filled_by(wanted.marriages, at => "Marriages {1811 + at}")
  expect parish.pages == whole.pages[..wanted.births] + whole.pages[80..80 + wanted.marriages]
  expect parish.lines
    == whole.lines[..12 * wanted.births] + whole.lines[960..960 + 12 * wanted.marriages]
}

test "damp pages have more smudges than clear ones" {
  parish = Parish(1)
  var smudges = [0, 0, 0], lines = [0, 0, 0]
  for id, line in parish.lines {
    condition = Int(parish.pages[page_of(id)].condition)
    lines[condition] += 1
    if line.smudged is not none { smudges[condition] += 1 }
  }

  expect smudges[0] * 4 < lines[0] and smudges[2] * 2 > lines[2]
}

expect entries_on(2).first() == 24 and entries_on(2).last() == 35 and page_of(35) == 2
