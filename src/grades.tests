test "grades rank in the usual order, and read back from their letters" {
  letters = "W F NP D- D D+ C- P C C+ B- B B+ A- A A+".words().list()
  (i, j) = (each(0..letters.size), each(0..letters.size))
  grade = Grade.read(letters[i]) else panic("it's a grade")
  minimum = Grade.read(letters[j]) else panic("it's a grade")
  expect grade.is_at_least(minimum) == (i >= j)
  expect "{grade}" == letters[i]
}

test "P meets a minimum of C or lower, and NP meets none" {
  for letter in "D- D D+ C- C C+ B- B B+ A- A A+".words() {
    minimum = Grade.read(letter) else panic("it's a grade")
    expect Grade.p.meets(minimum) == ["D-", "D", "D+", "C-", "C"].has(letter)
    expect not Grade.np.meets(minimum)
  }
}

test "other text isn't a grade" {
  expect Grade.read(each("", "a", "E", "F+", "A ", "WF")) is none
}
