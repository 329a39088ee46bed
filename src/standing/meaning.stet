// What the rules mean. The code in standing.stet is proved to agree with this, and calls none of
// it.
part of standing

// `group` has an item for each of the record's enrollments, which is true if it's taken to stand.
spec data View { record: Record, outlook: Outlook, group: List<Bool> }

spec fn view_of(record: Record, basis: Basis) -> View {
  View { record, outlook: basis.outlook, group: basis.stands }
}

spec fn is_in(group: [Bool], at: Int) -> Bool { 0 <= at < group.size and group[at] }

// P meets a minimum of C or lower.
spec fn is_good_enough(grade: Grade, minimum: Grade) -> Bool {
  Int(minimum) <= if grade is :p { Int(Grade.c) } else { Int(grade) }
}

// Some attempt from before the term has a grade that's good enough, here or elsewhere.
spec fn passes(view: View, course: Str, minimum: Grade, term_start: Day) -> Bool {
  passes_here(view, course, minimum, term_start) or any transfer in view.record.transfers {
    transfer.course == course
      and transfer.finished < term_start
      and is_good_enough(transfer.grade, minimum)
  }
}

// An attempt with no grade yet counts only in the best case, and then only if it stands.
spec fn passes_here(view: View, course: Str, minimum: Grade, term_start: Day) -> Bool {
  attempts = view.record.enrollments
  any at in 0..attempts.size {
    attempts[at].course == course
      and attempts[at].term_start < term_start
      and if attempts[at].grade is some(grade) {
        is_good_enough(grade, minimum)
      } else {
        view.outlook is :best_case and is_in(view.group, at)
      }
  }
}

spec fn takes(view: View, course: Str, minimum: Grade?, term_start: Day) -> Bool {
  any at in 0..view.record.enrollments.size { is_companion(view, at, course, minimum, term_start) }
}

// A companion doesn't count if the student has withdrawn from it. Otherwise its grade only matters
// if there's a minimum, which one with no grade yet meets only in the best case.
spec fn is_companion(view: View, at: Int, course: Str, minimum: Grade?, term_start: Day) -> Bool {
  view.record.enrollments.get(at) is some(other)
    and other.course == course
    and other.term_start == term_start
    and other.grade != :w
    and is_in(view.group, at)
    and if minimum is some(needed) {
      if other.grade is some(grade) {
        is_good_enough(grade, needed)
      } else {
        view.outlook is :best_case
      }
    }
}

// Each course that's passed adds its credits once.
spec fn earned(view: View, minimum: Grade, term_start: Day) -> Int {
  courses = view.record.credits.entry_list()
  courses.sum(each => if passes(view, each.key, minimum, term_start) { each.value } else { 0 })
}

spec fn holds(view: View, rule: Rule, term_start: Day) -> Bool {
  match rule {
    :all_of(parts) => every inner in parts.rules { holds(view, inner, term_start) }
    :any_of(parts) => any inner in parts.rules { holds(view, inner, term_start) }
    :course(wanted) => passes(view, wanted.course, wanted.min_grade, term_start)
    :together(wanted) => takes(view, wanted.course, wanted.min_grade, term_start)
    :credits(wanted) => earned(view, wanted.min_grade, term_start) >= wanted.at_least
  }
}

// A waiver names both this student and this requirement.
pub spec fn is_excused(record: Record, requirement: Requirement) -> Bool {
  any waiver in record.waivers {
    waiver.student_id == record.student_id and waiver.requirement_id == requirement.id
  }
}

spec fn is_supported(view: View, enrollment: Enrollment) -> Bool {
  enrollment.grade is not none or every requirement in enrollment.requirements {
    is_excused(view.record, requirement) or holds(view, requirement.rule, enrollment.term_start)
  }
}

// Every member's requirements are met, with no help from an unfinished course outside the group.
spec fn supports_itself(view: View) -> Bool {
  view.group.size == view.record.enrollments.size and every at in 0..view.group.size {
    if view.group[at] { is_supported(view, view.record.enrollments[at]) }
  }
}

spec fn can_stand(record: Record, outlook: Outlook, at: Int) -> Bool {
  any group: List<Bool> {
    supports_itself(View { record, outlook, group }) and is_in(group, at)
  }
}

// An enrollment that has its grade has no status.
pub spec fn is_status(record: Record, at: Int, status: Status?) -> Bool {
  0 <= at < record.enrollments.size
    and if record.enrollments[at].grade is none {
      status is some(given)
        and (given is :cleared) == can_stand(record, :posted_grades, at)
        and (given is :blocked) == not can_stand(record, :best_case, at)
    } else {
      status is none
    }
}

pub spec fn are_statuses(record: Record, statuses: [Status?]) -> Bool {
  statuses.size == record.enrollments.size
    and every at in 0..statuses.size { is_status(record, at, statuses[at]) }
}

// The view in which just those enrollments stand that can.
spec fn settled(record: Record, outlook: Outlook) -> View {
  group = range_list(0, record.enrollments.size).map(at => can_stand(record, outlook, at))
  View { record, outlook, group }
}

spec fn is_met(
  record: Record,
  outlook: Outlook,
  requirement: Requirement,
  term_start: Day,
) -> Bool {
  is_excused(record, requirement) or holds(settled(record, outlook), requirement.rule, term_start)
}

pub spec fn is_requirement_status(
  record: Record,
  requirement: Requirement,
  term_start: Day,
  status: Status,
) -> Bool {
  (status is :cleared) == is_met(record, :posted_grades, requirement, term_start)
    and (status is :blocked) == not is_met(record, :best_case, requirement, term_start)
}

// `later` is the same record, but any of its unfinished courses may have been given any grade
// that a sheet can have.
spec fn is_after_grading(record: Record, later: Record) -> Bool {
  later.student_id == record.student_id
    and later.waivers == record.waivers
    and later.transfers == record.transfers
    and identical(later.credits, record.credits)
    and later.enrollments.size == record.enrollments.size
    and every at in 0..record.enrollments.size {
      is_same_or_graded(record.enrollments[at], later.enrollments[at])
    }
}

spec fn is_same_or_graded(before: Enrollment, after: Enrollment) -> Bool {
  after.course == before.course
    and after.term_start == before.term_start
    and (after.grade == before.grade or (before.grade is none and after.grade != :w))
    and (after.grade is not none or identical(after.requirements, before.requirements))
}

// `dropped` is the same record without the enrollment at `gone`, which was withdrawn.
spec fn drops_withdrawal(record: Record, dropped: Record, gone: Int) -> Bool {
  0 <= gone < record.enrollments.size
    and record.enrollments[gone].grade == :w
    and identical(dropped, Record { ..record, enrollments: dropped.enrollments })
    and dropped.enrollments.size == record.enrollments.size - 1
    and every at, kept in dropped.enrollments {
      identical(kept, record.enrollments[before_drop(at, gone)])
    }
}

// Where the enrollment that's now at `at` was, before the one at `gone` was dropped.
spec fn before_drop(at: Int, gone: Int) -> Int {
  if at < gone { at } else { at + 1 }
}
