import ../sim/names

test "the clerk can write every word that the books may hold" {
  words = names.men + names.women + names.fathers + names.farms + names.months
  for word in words + ["son dotter", "0123456789", "Födde", "Wigde"] {
    expect handwrite(word, 1).starts_with("M")
  }
}

test "small letters are joined, and capitals, dots and spaces lift the pen" {
  expect ["anna", "Anna", "Lisa", "an na", ""].map(
    text => handwrite(text, 1).bytes.count(c => c == 'M')
  ) == [1, 3, 3, 2, 0]
}

expect handwrite("Anna", 1) == handwrite("Anna", 1) and handwrite("Anna", 1) != handwrite("Anna", 2)
expect width_of("Anna") == 59.0
