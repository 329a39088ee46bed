// Final grades, from the worst to the best. JSON and the database both spell one by its letter.

pub table Grade | letter: Str {
  w             | "W"
  f             | "F"
  np            | "NP"
  d_minus       | "D-"
  d             | "D"
  d_plus        | "D+"
  c_minus       | "C-"
  p             | "P"
  c             | "C"
  c_plus        | "C+"
  b_minus       | "B-"
  b             | "B"
  b_plus        | "B+"
  a_minus       | "A-"
  a             | "A"
  a_plus        | "A+"
}

pub Grade is Shown, FromText {
  misfit = "must be a grade, such as B+"
  fn text(self) -> Text { @letter }
  fn read(text: Str) -> Grade? { Grade.all.first_where(grade => grade.letter == text) }
}

// What an instructor may give. W stands for a withdrawal, which is the registrar's to record.
pub type PostedGrade = Grade where it is not :w, "can't be W, since only a registrar withdraws"

// One line of an instructor's sheet.
pub data Mark { student_id: Int, grade: PostedGrade }

pub type PassingGrade = Grade where it.is_pass(), "must be a passing letter or P"
pub type PassingLetter = Grade where it.is_pass() and it is not :p, "must be a passing letter"

pub const lowest_pass: PassingLetter = :d_minus

pub fn Grade.is_at_least(self, minimum: Grade) -> Bool { Int(self) >= Int(minimum) }

pub fn Grade.is_pass(self) -> Bool { @is_at_least(:d_minus) }

// P ranks just below C, but does as well in a rule.
pub fn Grade.meets(self, minimum: Grade) -> Bool {
  @is_at_least(minimum) or (self is :p and minimum is :c)
}
