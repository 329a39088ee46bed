// The language that departments write prerequisites in.
import json { Json }
import ./catalog { Code, Credits }
import ./grades { PassingLetter }

pub type Rule =
  | all_of(Group)
  | any_of(Group)
  | course(Prerequisite)
  | together(Companion)
  | credits(CreditTotal)

// As in {"type":"course","course":"CHEM1","min_grade":"C"}.
pub Rule is Json {
  tag = :member("type")
  is_saved = true
}

pub data Group { rules: List<Rule> }

// A course that's passed in an earlier term.
pub data Prerequisite { course: Code, min_grade: PassingLetter = grades.lowest_pass }

// A course that's taken in the same term. Without a minimum, even an F in it will do.
pub data Companion { course: Code, min_grade: PassingLetter? = none }
pub Companion is Json { null_is_none = false }

// The credits of the courses that are passed in earlier terms.
pub data CreditTotal { at_least: Credits, min_grade: PassingLetter = grades.lowest_pass }

// An enrollment needs all of the requirements of its course. A requirement is also the unit that
// an adviser can waive. Its copies, one in each student's file, share their rule.
pub data Requirement { id: Int, name: Text, rule: Frozen<Rule> }

// Every group and every condition is a part. No real rule comes near this.
pub const max_parts = 50

pub type Flaw = too_large | empty_group | names_own_course

// Says why a rule can't be one of this course's, if it can't.
pub fn Rule.flaw(self, course: Str) -> Flaw? {
  if @part_count() > max_parts { return :too_large }
  if @has_empty_group() { return :empty_group }
  if @named_courses().has(course) { return :names_own_course }
  none
}

fn Rule.part_count(self) -> Int {
  match self {
    :all_of(group) | :any_of(group) => 1 + group.rules.sum(rule => rule.part_count())
    :course(_) | :together(_) | :credits(_) => 1
  }
}

// An empty group would admit everyone or no one, which is never what was meant.
fn Rule.has_empty_group(self) -> Bool {
  match self {
    :all_of(group) | :any_of(group) =>
      group.rules.is_empty() or group.rules.any(rule => rule.has_empty_group())
    :course(_) | :together(_) | :credits(_) => false
  }
}

pub fn Rule.named_courses(self) -> List<Text> {
  match self {
    :all_of(group) | :any_of(group) => group.rules.flat_map(rule => rule.named_courses())
    :course(wanted) => [wanted.course]
    :together(wanted) => [wanted.course]
    :credits(_) => []
  }
}

// Returns the conditions that are wanted, leaving out all that's inside a group that isn't.
pub fn Rule.conditions_where(self, is_wanted: fn(Rule) -> Bool) -> List<Rule> {
  if not is_wanted(self) { return [] }
  match self {
    :all_of(group) | :any_of(group) =>
      group.rules.flat_map(rule => rule.conditions_where(is_wanted))
    :course(_) | :together(_) | :credits(_) => [self]
  }
}
