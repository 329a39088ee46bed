// The steps behind standing.stet's claims and the theorems. Most of them come from one fact: a rule
// that holds goes on holding when more enrollments count.
part of standing

spec fn is_within(group: [Bool], wider: [Bool]) -> Bool {
  every at in 0..group.size {
    if group[at] { is_in(wider, at) }
  }
}

// All that counts in `view` also counts in `wider`.
spec fn is_no_worse(view: View, wider: View) -> Bool {
  is_after_grading(view.record, wider.record)
    and is_within(view.group, wider.group)
    and if view.outlook is :best_case {
      wider.outlook is :best_case and identical(wider.record, view.record)
    }
}

proof fn still_passes(view: View, wider: View, course: Str, minimum: Grade, term_start: Day) {
  require is_no_worse(view, wider)
  claim if passes(view, course, minimum, term_start) { passes(wider, course, minimum, term_start) }
}

proof fn still_earned(view: View, wider: View, minimum: Grade, term_start: Day) {
  require is_no_worse(view, wider)
  claim earned(view, minimum, term_start) <= earned(wider, minimum, term_start)
}

proof fn still_holds(view: View, wider: View, rule: Rule, term_start: Day) {
  require is_no_worse(view, wider)
  claim if holds(view, rule, term_start) { holds(wider, rule, term_start) }

  match rule {
    :all_of(parts) | :any_of(parts) => {
      prove every inner in parts.rules {
        if holds(view, inner, term_start) { holds(wider, inner, term_start) }
      } by {
        still_holds(view, wider, inner, term_start)
      }
    }
    :course(wanted) => still_passes(view, wider, wanted.course, wanted.min_grade, term_start)
    :together(_) => {}
    :credits(wanted) => still_earned(view, wider, wanted.min_grade, term_start)
  }
}

proof fn still_supported(view: View, wider: View, at: Int) {
  require is_no_worse(view, wider), 0 <= at < view.record.enrollments.size
  claim if is_supported(view, view.record.enrollments[at]) {
    is_supported(wider, wider.record.enrollments[at])
  }

  term_start = view.record.enrollments[at].term_start
  prove every requirement in view.record.enrollments[at].requirements {
    if holds(view, requirement.rule, term_start) { holds(wider, requirement.rule, term_start) }
  } by {
    still_holds(view, wider, requirement.rule, term_start)
  }
}

// Striking out an enrollment loses no member of any group that supports itself.
proof fn falls_from_every_group(view: View, at: Int) {
  require 0 <= at < view.record.enrollments.size
  require not is_supported(view, view.record.enrollments[at])
  claim every group: List<Bool> {
    if supports_itself(View { ..view, group }) and is_within(group, view.group) {
      not is_in(group, at)
    }
  } by {
    still_supported(View { ..view, group }, view, at)
  }
}

// What stands on the posted grades stands on either outlook, even after more are posted.
proof fn still_stands(record: Record, later: Record, outlook: Outlook, at: Int) {
  require is_after_grading(record, later)
  claim if can_stand(record, :posted_grades, at) { can_stand(later, outlook, at) }

  prove every group: List<Bool> {
    if supports_itself(View { record, outlook: :posted_grades, group }) {
      supports_itself(View { record: later, outlook, group })
    }
  } by {
    view = View { record, outlook: :posted_grades, group }
    wider = View { record: later, outlook, group }
    prove every i in 0..group.size {
      if group[i] { is_supported(wider, later.enrollments[i]) }
    } by {
      still_supported(view, wider, i)
    }
  }
}

// The same goes for a single requirement.
proof fn still_met(
  record: Record,
  later: Record,
  outlook: Outlook,
  requirement: Requirement,
  term_start: Day,
) {
  require is_after_grading(record, later)
  claim if is_met(record, :posted_grades, requirement, term_start) {
    is_met(later, outlook, requirement, term_start)
  }

  prove every at in 0..record.enrollments.size {
    if can_stand(record, :posted_grades, at) { can_stand(later, outlook, at) }
  } by {
    still_stands(record, later, outlook, at)
  }

  still_holds(
    settled(record, :posted_grades),
    settled(later, outlook),
    requirement.rule,
    term_start,
  )
}

// An enrollment that has its grade is a group by itself.
proof fn graded_stands(record: Record, outlook: Outlook, at: Int) {
  require 0 <= at < record.enrollments.size
  claim if record.enrollments[at].grade is not none { can_stand(record, outlook, at) }

  group = record.enrollments.map(enrollment => enrollment.grade is not none)
  prove supports_itself(View { record, outlook, group })
}

// Those that can stand support one another, and no other.
proof fn stands_if_supported(record: Record, outlook: Outlook, at: Int) {
  require 0 <= at < record.enrollments.size
  claim can_stand(record, outlook, at)
    == is_supported(settled(record, outlook), record.enrollments[at])

  view = settled(record, outlook)
  prove every i in 0..view.group.size {
    if view.group[i] { is_supported(view, record.enrollments[i]) }
  } by {
    supported_if_stands(record, outlook, i)
  }

  if is_supported(view, record.enrollments[at]) {
    wider = View { record, outlook, group: view.group.with_item_at(at, true) }
    prove every i in 0..wider.group.size {
      if wider.group[i] { is_supported(wider, record.enrollments[i]) }
    } by {
      still_supported(view, wider, i)
    }
  }
}

proof fn supported_if_stands(record: Record, outlook: Outlook, at: Int) {
  require 0 <= at < record.enrollments.size
  claim if can_stand(record, outlook, at) {
    is_supported(settled(record, outlook), record.enrollments[at])
  }

  prove every group: List<Bool> {
    if supports_itself(View { record, outlook, group }) and is_in(group, at) {
      is_supported(settled(record, outlook), record.enrollments[at])
    }
  } by {
    still_supported(View { record, outlook, group }, settled(record, outlook), at)
  }
}

// What `holds` comes to, when it's read from a Progress.
spec fn holds_by(progress: Progress, rule: Rule) -> Bool {
  match rule {
    :all_of(parts) => every inner in parts.rules { holds_by(progress, inner) }
    :any_of(parts) => any inner in parts.rules { holds_by(progress, inner) }
    :course(wanted) => progress.has_passed(wanted.course, wanted.min_grade)
    :together(wanted) => progress.has_companion(wanted.course, wanted.min_grade)
    :credits(wanted) =>
      progress.credits.get(Int(wanted.min_grade)) is some(total) and total >= wanted.at_least
  }
}

proof fn progress_decides(progress: Progress, view: View, rule: Rule, term_start: Day) {
  require describes(progress, view, term_start)
  claim holds_by(progress, rule) == holds(view, rule, term_start)

  if rule is :all_of(parts) | :any_of(parts) {
    prove every inner in parts.rules {
      holds_by(progress, inner) == holds(view, inner, term_start)
    } by {
      progress_decides(progress, view, inner, term_start)
    }
  }
}
