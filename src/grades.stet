// Final grades, from the worst to the best. JSON and the database both spell one by its letter.

pub table Grade | letter: Str {
  f             | "F"
  d_minus       | "D-"
  d             | "D"
  d_plus        | "D+"
  c_minus       | "C-"
  c             | "C"
  c_plus        | "C+"
  b_minus       | "B-"
  b             | "B"
  b_plus        | "B+"
  a_minus       | "A-"
  a             | "A"
  a_plus        | "A+"
}

pub Grade is Shown, FromText {
  misfit = "must be a letter grade from F to A+"
  fn text(self) -> Text { @letter }
  fn read(text: Str) -> Grade? { Grade.all.first_where(grade => grade.letter == text) }
}

pub type PassingGrade = Grade where it is not :f, "must be a passing grade"

pub const lowest_pass: PassingGrade = :d_minus

pub fn Grade.is_at_least(self, minimum: Grade) -> Bool { Int(self) >= Int(minimum) }
