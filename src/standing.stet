// Decides whether each of a student's enrollments is cleared, provisional or blocked.
//
// Enrollments rely on one another, and companions can do so in a circle. So we suppose that they
// all stand, and strike out those whose requirements aren't met until no more fall. That's done
// twice. What stands on the posted grades alone is cleared, and what doesn't stand even if every
// unfinished course goes well is blocked. The rest is provisional.
part standing/progress, standing/meaning, standing/lemmas

import json { Json }
import ./catalog { Credits }
import ./grades { Grade }
import ./record { Enrollment, Record }
import ./rules { Requirement, Rule }

pub type Status = cleared | provisional | blocked
pub Status is Json

// Whether an earlier term's unfinished course is counted as passed.
type Outlook = posted_grades | best_case

// What is supposed about the unfinished courses. `stands` has an item for each of the record's
// enrollments.
data Basis { outlook: Outlook, stands: List<Bool> }

// Returns a status for each of the record's enrollments, or none for one that has its grade.
pub fn statuses(record: Record) -> List<Status?> {
  claim result.size == record.enrollments.size
  claim every at in 0..result.size {
    if record.enrollments[at].grade is none {
      result[at] is some(status)
        and (status is :cleared) == can_stand(record, :posted_grades, at)
        and (status is :blocked) == not can_stand(record, :best_case, at)
    } else {
      result[at] is none
    }
  }

  prove every at in 0..record.enrollments.size {
    if can_stand(record, :posted_grades, at) { can_stand(record, :best_case, at) }
  } by {
    still_stands(record, record, :best_case, at)
  }

  certain = settle(record, :posted_grades)
  possible = settle(record, :best_case)
  List.filled_by(record.enrollments.size, at => {
    if record.enrollments[at].grade is not none { return none }
    status_of(certain.stands[at], possible.stands[at])
  })
}

// Whether the enrollment at `at` stands if every unfinished course goes well.
pub fn is_possible(record: Record, at: Size) -> Bool {
  claim result == can_stand(record, :best_case, at)

  settle(record, :best_case).stands[at]
}

// Whatever grades arrive, an enrollment that was shown as cleared stays so until it has its own.
pub proof fn grades_never_undo_a_clearance(record: Record, later: Record, at: Size) {
  require is_after_grading(record, later), at < record.enrollments.size
  require later.enrollments[at].grade is none
  claim if statuses(later) returns after {
    if statuses(record) returns before { before[at] != :cleared or after[at] == :cleared }
  }

  still_stands(record, later, :posted_grades, at)
}

// Returns a status for each requirement of the enrollment at `at`, given the record's `statuses`.
pub fn requirement_statuses(record: Record, statuses: [Status?], at: Size) -> List<Status> {
  enrollment = record.enrollments[at]
  if enrollment.requirements.is_empty() { return [] }
  certain = progress_at(record, basis_of(statuses, :posted_grades), enrollment.term)
  possible = progress_at(record, basis_of(statuses, :best_case), enrollment.term)
  enrollment.requirements.map(each => {
    status_of(is_satisfied(record, certain, each), is_satisfied(record, possible, each))
  })
}

// If an enrollment is blocked only because others are, returns the positions of those that it
// relies on directly. Otherwise the list is empty.
pub fn falls_with(record: Record, statuses: [Status?], at: Size) -> List<Size> {
  if statuses[at] != :blocked { return [] }
  enrollment = record.enrollments[at]
  unfallen = progress_at(record, all_standing(record, :best_case), enrollment.term)
  if not enrollment.requirements.all(each => is_satisfied(record, unfallen, each)) { return [] }

  // These are the conditions that would be met if nothing had fallen.
  actual = progress_at(record, basis_of(statuses, :best_case), enrollment.term)
  lost = enrollment.requirements.flat_map(each => {
    if record.is_waived(each) { return [] }
    each.rule.conditions_where(part => unfallen.meets(part) and not actual.meets(part))
  })

  var fallen = List<Size>()
  for other_at, other in record.enrollments {
    if statuses[other_at] != :blocked { continue }
    if lost.any(each => would_help(record, actual, other, each, enrollment.term)) {
      fallen.push(other_at)
    }
  }

  fallen
}

// Whether `other`, if it stood, would count toward a condition of an enrollment in `term`.
fn would_help(
  record: Record,
  progress: Progress,
  other: Enrollment,
  condition: Rule,
  term: Int,
) -> Bool {
  match condition {
    :all_of(_) | :any_of(_) => false
    :course(wanted) => other.course == wanted.course and other.term < term
    :together(wanted) => other.course == wanted.course and other.term == term
    :credits(wanted) => other.term < term
      and record.credits.get(other.course) != 0
      and not progress.has_passed(other.course, wanted.min_grade)
  }
}

fn all_standing(record: Record, outlook: Outlook) -> Basis {
  Basis { outlook, stands: List.filled(record.enrollments.size, true) }
}

// Recovers what `settle` found.
fn basis_of(statuses: [Status?], outlook: Outlook) -> Basis {
  stands = statuses.map(status => match status {
    none | some(:cleared) => true
    some(:provisional) => outlook is :best_case
    some(:blocked) => false
  })

  Basis { outlook, stands }
}

table status_of(is_certain: Bool, is_possible: Bool) -> Status {
  true  | _     => :cleared
  false | true  => :provisional
  false | false => :blocked
}

// Finds the largest group of enrollments that need nothing from outside the group.
fn settle(record: Record, outlook: Outlook) -> Basis {
  claim terminates
  claim result.stands.size == record.enrollments.size
  claim every at in 0..result.stands.size { result.stands[at] == can_stand(record, outlook, at) }

  var basis = all_standing(record, outlook)
  while next_to_fall(record, basis) is some(at) {
    invariant every group: List<Bool> {
      if supports_itself(View { record, outlook, group }) { is_within(group, basis.stands) }
    }

    decreases basis.stands.count(stands => stands)

    proof falls_from_every_group(view_of(record, basis), at)
    basis.stands[at] = false
  }

  basis
}

fn next_to_fall(record: Record, basis: Basis) -> Size? {
  require basis.stands.size == record.enrollments.size
  claim if result is some(at) {
    is_in(basis.stands, at) and not is_supported(view_of(record, basis), record.enrollments[at])
  } else {
    supports_itself(view_of(record, basis))
  }

  for at, enrollment in record.enrollments {
    if basis.stands[at] and not qualifies(record, basis, enrollment) { return at }
  }

  none
}

// A course that has its grade was taken, whatever its requirements now say.
fn qualifies(record: Record, basis: Basis, enrollment: Enrollment) -> Bool {
  require basis.stands.size == record.enrollments.size
  claim result == is_supported(view_of(record, basis), enrollment)

  if enrollment.grade is not none or enrollment.requirements.is_empty() { return true }
  progress = progress_at(record, basis, enrollment.term)
  prove every each in enrollment.requirements {
    holds_by(progress, each.rule) == holds(view_of(record, basis), each.rule, enrollment.term)
  } by {
    progress_decides(progress, view_of(record, basis), each.rule, enrollment.term)
  }

  enrollment.requirements.all(each => is_satisfied(record, progress, each))
}

fn is_satisfied(record: Record, progress: Progress, requirement: Requirement) -> Bool {
  record.is_waived(requirement) or progress.meets(requirement.rule)
}
