// What follows from the meaning of a status. README.md's list of what's proved rests on these, and
// none of them runs.
part of standing

// Whatever grades arrive, an enrollment that was shown as cleared stays so until it has its own.
pub proof fn grades_never_undo_a_clearance(record: Record, later: Record, at: Size) {
  require is_after_grading(record, later), at < record.enrollments.size
  require later.enrollments[at].grade is none
  claim if statuses(later) returns after {
    if statuses(record) returns before { before[at] != :cleared or after[at] == :cleared }
  }

  still_stands(record, later, :posted_grades, at)
}

// A withdrawn enrollment helps no other to stand, and hinders none: each has the status that it
// would if the withdrawn one had been dropped.
pub proof fn a_withdrawal_is_like_a_drop(
  record: Record,
  dropped: Record,
  gone: Size,
  at: Size,
  status: Status?,
) {
  require drops_withdrawal(record, dropped, gone)
  claim is_status(dropped, at, status) == is_status(record, before_drop(at, gone), status)

  stands_after_drop(record, dropped, gone, :posted_grades, at)

  // That settles whether it's cleared, and this whether it's blocked.
  stands_after_drop(record, dropped, gone, :best_case, at)
}

// A requirement that's shown as cleared relies on no unfinished course: whatever grades arrive, it
// can't be shown as anything else.
pub proof fn grades_never_undo_a_cleared_requirement(
  record: Record,
  later: Record,
  requirement: Requirement,
  term_start: Day,
  status: Status,
) {
  require is_after_grading(record, later)
  require is_requirement_status(record, requirement, term_start, :cleared)
  claim is_requirement_status(later, requirement, term_start, status) == (status is :cleared)

  still_met(record, later, :posted_grades, requirement, term_start)

  // So it's met in the best case too, and isn't blocked.
  still_met(record, later, :best_case, requirement, term_start)
}

// Nobody carries on after a companion's grade falls short, whatever else is in their record.
pub proof fn a_low_companion_never_meets_the_rule(
  record: Record,
  requirement: Requirement,
  wanted: Companion,
  term_start: Day,
  status: Status,
) {
  require requirement.rule is :together(written) and written == wanted
  require not is_excused(record, requirement)
  require wanted.min_grade is some(minimum) and every other in record.enrollments {
    if other.course == wanted.course and other.term_start == term_start {
      other.grade is some(grade)
        and Int(grade) < Int(minimum)
        and not (grade is :p and minimum is :c)
    }
  }

  claim is_requirement_status(record, requirement, term_start, status) == (status is :blocked)
}

// Until a companion has its grade, a minimum neither blocks nor clears anyone. The requirement is
// provisional so long as the companion isn't blocked itself.
pub proof fn a_minimum_waits_for_the_grade(
  record: Record,
  requirement: Requirement,
  wanted: Companion,
  companion_at: Size,
  status: Status,
) {
  require requirement.rule is :together(written) and written == wanted
  require not is_excused(record, requirement)
  require wanted.min_grade is not none
  require is_status(record, companion_at, :cleared) or is_status(record, companion_at, :provisional)
  require record.enrollments[companion_at].course == wanted.course
  require every other in record.enrollments {
    if other.course == wanted.course
        and other.term_start == record.enrollments[companion_at].term_start {
      other.grade is none
    }
  }

  claim is_requirement_status(
    record,
    requirement,
    record.enrollments[companion_at].term_start,
    status,
  ) == (status is :provisional)
}

// An enrollment is never shown as better or worse than its worst requirement.
pub proof fn requirements_agree_with_their_enrollment(
  record: Record,
  at: Size,
  status: Status,
  parts: [Status],
) {
  require is_status(record, at, status), parts.size == record.enrollments[at].requirements.size
  require every i, requirement in record.enrollments[at].requirements {
    is_requirement_status(record, requirement, record.enrollments[at].term_start, parts[i])
  }

  claim (status is :cleared) == every part in parts { part is :cleared }
  claim (status is :blocked) == any part in parts { part is :blocked }

  stands_if_supported(record, :posted_grades, at)

  // That was for the first claim, and this is for the second.
  stands_if_supported(record, :best_case, at)
}
