// Decides whether each of a student's enrollments is cleared, provisional or blocked.
//
// Enrollments rely on one another, and companions can do so in a circle. So we suppose that they
// all stand, and strike out those whose requirements aren't met until no more fall. That's done
// twice. What stands on the posted grades alone is cleared, and what doesn't stand even if every
// unfinished course goes well is blocked. The rest is provisional.
part standing/progress, standing/meaning, standing/lemmas, standing/drop_lemmas

import json { Json }
import ./catalog { Credits }
import ./grades { Grade }
import ./record { Enrollment, Record }
import ./rules { Companion, Requirement, Rule }

pub type Status = cleared | provisional | blocked
pub Status is Json

// Whether an unfinished course is counted as passed, by a rule that needs its grade.
type Outlook = posted_grades | best_case

// What is supposed about the unfinished courses. `stands` has an item for each of the record's
// enrollments.
data Basis { outlook: Outlook, stands: List<Bool> }

// Returns a status for each of the record's enrollments, or none for one that has its grade.
pub fn statuses(record: Record) -> List<Status?> {
  claim are_statuses(record, result)

  prove every at in 0..record.enrollments.size {
    if can_stand(record, :posted_grades, at) { can_stand(record, :best_case, at) }
  } by {
    still_stands(record, record, :best_case, at)
  }

  certain = settle(record, :posted_grades)
  possible = settle(record, :best_case)
  List.filled_by(record.enrollments.size, at => {
    if record.enrollments[at].grade is not none { return none }
    status_of(certain.stands[at], possible.stands[at])
  })
}

// Whether the enrollment at `at` stands if every unfinished course goes well.
pub fn is_possible(record: Record, at: Size) -> Bool {
  claim result == can_stand(record, :best_case, at)

  settle(record, :best_case).stands[at]
}

// Whatever grades arrive, an enrollment that was shown as cleared stays so until it has its own.
pub proof fn grades_never_undo_a_clearance(record: Record, later: Record, at: Size) {
  require is_after_grading(record, later), at < record.enrollments.size
  require later.enrollments[at].grade is none
  claim if statuses(later) returns after {
    if statuses(record) returns before { before[at] != :cleared or after[at] == :cleared }
  }

  still_stands(record, later, :posted_grades, at)
}

// A withdrawn enrollment helps no other to stand, and hinders none: each has the status that it
// would if the withdrawn one had been dropped.
pub proof fn a_withdrawal_is_like_a_drop(
  record: Record,
  dropped: Record,
  gone: Size,
  at: Size,
  status: Status?,
) {
  require drops_withdrawal(record, dropped, gone)
  claim is_status(dropped, at, status) == is_status(record, before_drop(at, gone), status)

  stands_after_drop(record, dropped, gone, :posted_grades, at)

  // That settles whether it's cleared, and this whether it's blocked.
  stands_after_drop(record, dropped, gone, :best_case, at)
}

// Returns a status for each requirement of the enrollment at `at`, given the record's `statuses`.
pub fn requirement_statuses(record: Record, statuses: [Status?], at: Size) -> List<Status> {
  proved require are_statuses(record, statuses)
  claim result.size == record.enrollments[at].requirements.size
  claim every i, requirement in record.enrollments[at].requirements {
    is_requirement_status(record, requirement, record.enrollments[at].term, result[i])
  }

  enrollment = record.enrollments[at]
  if enrollment.requirements.is_empty() { return [] }
  certain = progress_given(record, statuses, :posted_grades, enrollment.term)
  possible = progress_given(record, statuses, :best_case, enrollment.term)
  prove every each in enrollment.requirements {
    holds_by(certain, each.rule)
        == holds(settled(record, :posted_grades), each.rule, enrollment.term)
      and holds_by(possible, each.rule)
        == holds(settled(record, :best_case), each.rule, enrollment.term)
      and if is_met(record, :posted_grades, each, enrollment.term) {
        is_met(record, :best_case, each, enrollment.term)
      }
  } by {
    progress_decides(certain, settled(record, :posted_grades), each.rule, enrollment.term)

    // The best case is read from its own Progress in the same way.
    progress_decides(possible, settled(record, :best_case), each.rule, enrollment.term)
    still_met(record, record, :best_case, each, enrollment.term)
  }

  enrollment.requirements.map(each => {
    status_of(is_satisfied(record, certain, each), is_satisfied(record, possible, each))
  })
}

// A requirement that's shown as cleared relies on no unfinished course: whatever grades arrive, it
// can't be shown as anything else.
pub proof fn grades_never_undo_a_cleared_requirement(
  record: Record,
  later: Record,
  requirement: Requirement,
  term: Int,
  status: Status,
) {
  require is_after_grading(record, later)
  require is_requirement_status(record, requirement, term, :cleared)
  claim is_requirement_status(later, requirement, term, status) == (status is :cleared)

  still_met(record, later, :posted_grades, requirement, term)

  // So it's met in the best case too, and isn't blocked.
  still_met(record, later, :best_case, requirement, term)
}

// Nobody carries on after a companion's grade falls short, whatever else is in their record.
pub proof fn a_low_companion_never_meets_the_rule(
  record: Record,
  requirement: Requirement,
  wanted: Companion,
  term: Int,
  status: Status,
) {
  require requirement.rule is :together(written) and written == wanted
  require not is_excused(record, requirement)
  require wanted.min_grade is some(minimum) and every other in record.enrollments {
    if other.course == wanted.course and other.term == term {
      other.grade is some(grade)
        and Int(grade) < Int(minimum)
        and not (grade is :p and minimum is :c)
    }
  }

  claim is_requirement_status(record, requirement, term, status) == (status is :blocked)
}

// Until a companion has its grade, a minimum neither blocks nor clears anyone. The requirement is
// provisional so long as the companion isn't blocked itself.
pub proof fn a_minimum_waits_for_the_grade(
  record: Record,
  requirement: Requirement,
  wanted: Companion,
  companion_at: Size,
  status: Status,
) {
  require requirement.rule is :together(written) and written == wanted
  require not is_excused(record, requirement)
  require wanted.min_grade is not none
  require is_status(record, companion_at, :cleared) or is_status(record, companion_at, :provisional)
  require record.enrollments[companion_at].course == wanted.course
  require every other in record.enrollments {
    if other.course == wanted.course and other.term == record.enrollments[companion_at].term {
      other.grade is none
    }
  }

  claim is_requirement_status(record, requirement, record.enrollments[companion_at].term, status)
    == (status is :provisional)
}

// An enrollment is never shown as better or worse than its worst requirement.
pub proof fn requirements_agree_with_their_enrollment(
  record: Record,
  at: Size,
  status: Status,
  parts: [Status],
) {
  require is_status(record, at, status), parts.size == record.enrollments[at].requirements.size
  require every i, requirement in record.enrollments[at].requirements {
    is_requirement_status(record, requirement, record.enrollments[at].term, parts[i])
  }

  claim (status is :cleared) == every part in parts { part is :cleared }
  claim (status is :blocked) == any part in parts { part is :blocked }

  stands_if_supported(record, :posted_grades, at)

  // That was for the first claim, and this is for the second.
  stands_if_supported(record, :best_case, at)
}

// If an enrollment is blocked only because others are, returns the positions of those that it
// relies on directly. Otherwise the list is empty.
pub fn falls_with(record: Record, statuses: [Status?], at: Size) -> List<Size> {
  proved require are_statuses(record, statuses)
  claim result.is_empty() or statuses[at] == :blocked
  claim every other_at in result {
    other_at < statuses.size
      and statuses[other_at] == :blocked
      and record.enrollments[other_at].term <= record.enrollments[at].term
  }

  if statuses[at] != :blocked { return [] }
  enrollment = record.enrollments[at]
  unfallen = progress_at(record, all_standing(record, :best_case), enrollment.term)
  if not enrollment.requirements.all(each => is_satisfied(record, unfallen, each)) { return [] }

  // These are the conditions that would be met if nothing had fallen.
  actual = progress_given(record, statuses, :best_case, enrollment.term)
  lost = enrollment.requirements.flat_map(each => {
    if record.is_waived(each) { return [] }
    each.rule.conditions_where(part => unfallen.meets(part) and not actual.meets(part))
  })

  var fallen = List<Size>()
  for other_at, other in record.enrollments {
    if statuses[other_at] != :blocked { continue }
    if lost.any(each => would_help(record, actual, other, each, enrollment.term)) {
      fallen.push(other_at)
    }
  }

  fallen
}

// Whether `other`, if it stood, would count toward a condition of an enrollment in `term`.
fn would_help(
  record: Record,
  progress: Progress,
  other: Enrollment,
  condition: Rule,
  term: Int,
) -> Bool {
  match condition {
    :all_of(_) | :any_of(_) => false
    :course(wanted) => other.course == wanted.course and other.term < term
    :together(wanted) => other.course == wanted.course and other.term == term
    :credits(wanted) => other.term < term
      and record.credits.get(other.course) != 0
      and not progress.has_passed(other.course, wanted.min_grade)
  }
}

fn all_standing(record: Record, outlook: Outlook) -> Basis {
  Basis { outlook, stands: List.filled(record.enrollments.size, true) }
}

// Recovers what `settle` found, and sums it up for a term.
fn progress_given(record: Record, statuses: [Status?], outlook: Outlook, term: Int) -> Progress {
  proved require are_statuses(record, statuses)
  claim describes(result, settled(record, outlook), term)

  stands = statuses.map(status => match status {
    none | some(:cleared) => true
    some(:provisional) => outlook is :best_case
    some(:blocked) => false
  })

  prove every at in 0..stands.size { stands[at] == can_stand(record, outlook, at) } by {
    graded_stands(record, outlook, at)
  }

  progress_at(record, Basis { outlook, stands }, term)
}

table status_of(is_certain: Bool, is_possible: Bool) -> Status {
  true  | _     => :cleared
  false | true  => :provisional
  false | false => :blocked
}

// Finds the largest group of enrollments that need nothing from outside the group.
fn settle(record: Record, outlook: Outlook) -> Basis {
  claim terminates
  claim result.stands.size == record.enrollments.size
  claim every at in 0..result.stands.size { result.stands[at] == can_stand(record, outlook, at) }

  var basis = all_standing(record, outlook)
  while next_to_fall(record, basis) is some(at) {
    invariant every group: List<Bool> {
      if supports_itself(View { record, outlook, group }) { is_within(group, basis.stands) }
    }

    decreases basis.stands.count(stands => stands)

    proof falls_from_every_group(view_of(record, basis), at)
    basis.stands[at] = false
  }

  basis
}

fn next_to_fall(record: Record, basis: Basis) -> Size? {
  require basis.stands.size == record.enrollments.size
  claim if result is some(at) {
    is_in(basis.stands, at) and not is_supported(view_of(record, basis), record.enrollments[at])
  } else {
    supports_itself(view_of(record, basis))
  }

  // Summing up a long record is slow, so a term's enrollments share that work.
  var by_term = Map<Int, Progress>()
  for at, enrollment in record.enrollments {
    invariant every term, known in by_term { describes(known, view_of(record, basis), term) }

    // A course that has its grade was taken, whatever its requirements now say.
    if enrollment.grade is not none or enrollment.requirements.is_empty() { continue }
    if not basis.stands[at] { continue }
    term = enrollment.term
    progress = by_term.get_or_insert_by(term, () => progress_at(record, basis, term))
    if not qualifies(record, basis, progress, enrollment) { return at }
  }

  none
}

fn qualifies(record: Record, basis: Basis, progress: Progress, enrollment: Enrollment) -> Bool {
  require basis.stands.size == record.enrollments.size, enrollment.grade is none
  proved require describes(progress, view_of(record, basis), enrollment.term)
  claim result == is_supported(view_of(record, basis), enrollment)

  prove every each in enrollment.requirements {
    holds_by(progress, each.rule) == holds(view_of(record, basis), each.rule, enrollment.term)
  } by {
    progress_decides(progress, view_of(record, basis), each.rule, enrollment.term)
  }

  enrollment.requirements.all(each => is_satisfied(record, progress, each))
}

fn is_satisfied(record: Record, progress: Progress, requirement: Requirement) -> Bool {
  record.is_waived(requirement) or progress.meets(requirement.rule)
}
