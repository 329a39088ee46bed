// Other modules' tests write their rules with these, too.
import ./grades

pub fn all_of(take rules: List<Rule>) -> Rule { :all_of(Group { rules }) }
pub fn any_of(take rules: List<Rule>) -> Rule { :any_of(Group { rules }) }

pub fn together(course: Code, min_grade: PassingLetter? = none) -> Rule {
  :together(Companion { course, min_grade })
}

pub fn passed(course: Code, min_grade: PassingLetter = grades.lowest_pass) -> Rule {
  :course(Prerequisite { course, min_grade })
}

pub fn credits(at_least: Credits, min_grade: PassingLetter = grades.lowest_pass) -> Rule {
  :credits(CreditTotal { at_least, min_grade })
}

test "a nested rule is read from JSON, and any pass is the default minimum" {
  text = """
    \{"type": "all_of", "rules": [
      \{"type": "any_of", "rules": [
        \{"type": "course", "course": "MATH1", "min_grade": "C+"},
        \{"type": "course", "course": "MATH2"}]},
      \{"type": "together", "course": "LAB2"},
      \{"type": "credits", "at_least": 30}]}
    """
  math = any_of([passed("MATH1", :c_plus), passed("MATH2", :d_minus)])
  expect json.decode<Rule>(text) == all_of([math, together("LAB2"), credits(30, :d_minus)])
}

test "a minimum has to be a passing letter" {
  kind = each(`"course","course":"MATH1"`, `"together","course":"LAB2"`, `"credits","at_least":3`)
  grade = each(grades.Grade.all)
  rule = json.try_decode<Rule>("\{\"type\":{kind},\"min_grade\":\"{grade}\"}")
  if "D- D D+ C- C C+ B- B B+ A- A A+".words().has(grade.letter) {
    expect rule == passed("MATH1", grade)
      or rule == together("LAB2", grade)
      or rule == credits(3, grade)
  } else {
    expect rule is none
  }

  expect json.try_decode<Rule>("\{\"type\":{kind},\"min_grade\":null}") is none
  expect json.try_decode<Rule>(`{"type":"course","course":"MATH1","min_grade":"F"}`) is none
  expect json.try_decode<Rule>(`{"type":"credits","at_least":3,"min_grade":"Z"}`) is none
}

test "a companion has no minimum unless one is written" {
  (text, rule) = each(
    (`{"type":"together","course":"LAB2"}`, together("LAB2")),
    (`{"type":"together","course":"LAB2","min_grade":"D-"}`, together("LAB2", :d_minus)),
  )

  expect json.decode<Rule>(text) == rule and json.encode_deep(rule) == text
}

test "a flaw is found at any depth" {
  expect all_of([any_of([passed("A"), together("B")])]).flaw("C") is none
  expect all_of([any_of([passed("A"), together("B")])]).flaw(each("A", "B")) == :names_own_course
  expect any_of([passed("A"), each(all_of([]), any_of([]))]).flaw("C") == :empty_group
  expect all_of([any_of(List.filled(48, passed("A")))]).flaw("C") is none
  expect all_of([any_of(List.filled(49, passed("A")))]).flaw("C") == :too_large
}
