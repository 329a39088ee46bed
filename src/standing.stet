// Decides whether each of a student's enrollments is cleared, provisional or blocked.
//
// Enrollments rely on one another, and companions can do so in a circle. So we suppose that they
// all stand, and strike out those whose requirements aren't met until no more fall. That's done
// twice. What stands on the posted grades alone is cleared, and what doesn't stand even if every
// unfinished course goes well is blocked. The rest is provisional.
import json { Json }
import ./grades { Grade }
import ./record { Enrollment, Record }
import ./rules { CreditTotal, Requirement, Rule }

pub type Status = cleared | provisional | blocked
pub Status is Json

// Whether an earlier term's unfinished course is counted as passed.
type Outlook = posted_grades | best_case

// What a rule is tested against. `stands` has an item for each of the record's enrollments.
data Basis { outlook: Outlook, stands: List<Bool> }

// Returns a status for each of the record's enrollments, or none for one that has its grade.
pub fn statuses(record: Record) -> List<Status?> {
  certain = settle(record, :posted_grades)
  possible = settle(record, :best_case)
  List.filled_by(record.enrollments.size, at => {
    if record.enrollments[at].grade is not none { return none }
    status_of(certain.stands[at], possible.stands[at])
  })
}

table status_of(is_certain: Bool, is_possible: Bool) -> Status {
  true  | _     => :cleared
  false | true  => :provisional
  false | false => :blocked
}

// Finds the largest group of enrollments that need nothing from outside the group.
fn settle(record: Record, outlook: Outlook) -> Basis {
  var basis = Basis { outlook, stands: List.filled(record.enrollments.size, true) }
  while next_to_fall(record, basis) is some(at) { basis.stands[at] = false }
  basis
}

fn next_to_fall(record: Record, basis: Basis) -> Size? {
  for at, enrollment in record.enrollments {
    if basis.stands[at] and not qualifies(record, basis, enrollment) { return at }
  }

  none
}

// A course that has its grade was taken, whatever its requirements now say.
fn qualifies(record: Record, basis: Basis, enrollment: Enrollment) -> Bool {
  enrollment.grade is not none
    or enrollment.requirements.all(each => is_satisfied(record, basis, each, enrollment.term))
}

fn is_satisfied(record: Record, basis: Basis, requirement: Requirement, term: Int) -> Bool {
  record.is_waived(requirement) or is_met(record, basis, requirement.rule, term)
}

fn is_met(record: Record, basis: Basis, rule: Rule, term: Int) -> Bool {
  match rule {
    :all_of(group) => group.rules.all(inner => is_met(record, basis, inner, term))
    :any_of(group) => group.rules.any(inner => is_met(record, basis, inner, term))
    :course(wanted) => has_passed(record, basis, wanted.course, wanted.min_grade, term)
    :together(wanted) => is_taking(record, basis, wanted.course, term)
    :credits(wanted) => credits_before(record, basis, wanted.min_grade, term) >= wanted.at_least
  }
}

// Any one attempt will do, so a repeated course counts at its best grade.
fn has_passed(record: Record, basis: Basis, course: Str, minimum: Grade, term: Int) -> Bool {
  for at, attempt in record.enrollments {
    if attempt.course != course or attempt.term >= term { continue }
    is_enough = match attempt.grade {
      some(grade) => grade.is_at_least(minimum)
      none => basis.outlook is :best_case and basis.stands[at]
    }

    if is_enough { return true }
  }

  false
}

fn is_taking(record: Record, basis: Basis, course: Str, term: Int) -> Bool {
  for at, other in record.enrollments {
    if other.course == course and other.term == term and basis.stands[at] { return true }
  }

  false
}

// This goes through the courses and not the attempts, so a repeat adds nothing.
fn credits_before(record: Record, basis: Basis, minimum: Grade, term: Int) -> Int {
  var total = 0
  for course, credits in record.credits {
    if has_passed(record, basis, course, minimum, term) { total += credits }
  }

  total
}
