// Decides whether each of a student's enrollments is cleared, provisional or blocked.
//
// Enrollments rely on one another, and companions can do so in a circle. So we suppose that they
// all stand, and strike out those whose requirements aren't met until no more fall. That's done
// twice. What stands on the posted grades alone is cleared, and what doesn't stand even if every
// unfinished course goes well is blocked. The rest is provisional.
//
// To check what's proved, read standing/meaning.stet, which defines each status, and then
// standing/theorems.stet, which has what follows from that.
part standing/progress, standing/falling
part standing/meaning, standing/theorems, standing/lemmas, standing/drop_lemmas

import json { Json }
import ./catalog { Credits }
import ./grades { Grade }
import ./record { Day, Enrollment, Record }
import ./rules { Companion, Requirement, Rule }

pub type Status = cleared | provisional | blocked
pub Status is Json

// Whether an unfinished course is counted as passed, by a rule that needs its grade.
type Outlook = posted_grades | best_case

// What is supposed about the unfinished courses. `stands` has an item for each of the record's
// enrollments.
data Basis { outlook: Outlook, stands: List<Bool> }

// ## Striking out

// Finds the largest group of enrollments that need nothing from outside the group.
fn settle(record: Record, outlook: Outlook) -> Basis {
  claim terminates
  claim result.stands.size == record.enrollments.size
  claim every at in 0..result.stands.size { result.stands[at] == can_stand(record, outlook, at) }

  var basis = all_standing(record, outlook)
  while next_to_fall(record, basis) is some(at) {
    invariant every group: List<Bool> {
      if supports_itself(View { record, outlook, group }) { is_within(group, basis.stands) }
    }

    decreases basis.stands.count(stands => stands)

    proof falls_from_every_group(view_of(record, basis), at)
    basis.stands[at] = false
  }

  basis
}

fn all_standing(record: Record, outlook: Outlook) -> Basis {
  Basis { outlook, stands: List.filled(record.enrollments.size, true) }
}

fn next_to_fall(record: Record, basis: Basis) -> Size? {
  require basis.stands.size == record.enrollments.size
  claim if result is some(at) {
    is_in(basis.stands, at) and not is_supported(view_of(record, basis), record.enrollments[at])
  } else {
    supports_itself(view_of(record, basis))
  }

  // Summing up a long record is slow, so a term's enrollments share that work.
  var by_term = Map<Int, Progress>()
  for at, enrollment in record.enrollments {
    invariant every term_start, known in by_term {
      describes(known, view_of(record, basis), term_start)
    }

    // A course that has its grade was taken, whatever its requirements now say.
    if enrollment.grade is not none or enrollment.requirements.is_empty() { continue }
    if not basis.stands[at] { continue }
    term_start = enrollment.term_start
    progress = by_term.get_or_insert_by(term_start, () => progress_at(record, basis, term_start))
    if not qualifies(record, proof_only(basis), progress, enrollment) { return at }
  }

  none
}

// `progress` has all that this needs. Only the proof uses `basis`, which is what that was summed
// from.
fn qualifies(
  record: Record,
  basis: ProofOnly<Basis>,
  progress: Progress,
  enrollment: Enrollment,
) -> Bool {
  require enrollment.grade is none
  proved require basis.stands.size == record.enrollments.size
  proved require describes(progress, view_of(record, basis), enrollment.term_start)
  claim result == is_supported(view_of(record, basis), enrollment)

  prove every each in enrollment.requirements {
    holds_by(progress, each.rule) == holds(view_of(record, basis), each.rule, enrollment.term_start)
  } by {
    progress_decides(progress, view_of(record, basis), each.rule, enrollment.term_start)
  }

  enrollment.requirements.all(each => is_satisfied(record, progress, each))
}

fn is_satisfied(record: Record, progress: Progress, requirement: Requirement) -> Bool {
  record.is_waived(requirement) or progress.meets(requirement.rule)
}

// ## Statuses

// Returns a status for each of the record's enrollments, or none for one that has its grade.
pub fn statuses(record: Record) -> List<Status?> {
  claim are_statuses(record, result)

  prove every at in 0..record.enrollments.size {
    if can_stand(record, :posted_grades, at) { can_stand(record, :best_case, at) }
  } by {
    still_stands(record, record, :best_case, at)
  }

  certain = settle(record, :posted_grades)
  possible = settle(record, :best_case)
  List.filled_by(record.enrollments.size, at => {
    if record.enrollments[at].grade is not none { return none }
    status_of(certain.stands[at], possible.stands[at])
  })
}

table status_of(is_certain: Bool, is_possible: Bool) -> Status {
  true  | _     => :cleared
  false | true  => :provisional
  false | false => :blocked
}

// Whether the enrollment at `at` stands if every unfinished course goes well.
pub fn is_possible(record: Record, at: Size) -> Bool {
  claim result == can_stand(record, :best_case, at)

  settle(record, :best_case).stands[at]
}

// Returns a status for each requirement of the enrollment at `at`, given the record's `statuses`.
pub fn requirement_statuses(record: Record, statuses: [Status?], at: Size) -> List<Status> {
  proved require are_statuses(record, statuses)
  claim result.size == record.enrollments[at].requirements.size
  claim every i, requirement in record.enrollments[at].requirements {
    is_requirement_status(record, requirement, record.enrollments[at].term_start, result[i])
  }

  enrollment = record.enrollments[at]
  if enrollment.requirements.is_empty() { return [] }
  certain = progress_given(record, statuses, :posted_grades, enrollment.term_start)
  possible = progress_given(record, statuses, :best_case, enrollment.term_start)
  prove every each in enrollment.requirements {
    holds_by(certain, each.rule)
        == holds(settled(record, :posted_grades), each.rule, enrollment.term_start)
      and holds_by(possible, each.rule)
        == holds(settled(record, :best_case), each.rule, enrollment.term_start)
      and if is_met(record, :posted_grades, each, enrollment.term_start) {
        is_met(record, :best_case, each, enrollment.term_start)
      }
  } by {
    progress_decides(certain, settled(record, :posted_grades), each.rule, enrollment.term_start)

    // The best case is read from its own Progress in the same way.
    progress_decides(possible, settled(record, :best_case), each.rule, enrollment.term_start)
    still_met(record, record, :best_case, each, enrollment.term_start)
  }

  enrollment.requirements.map(each => {
    status_of(is_satisfied(record, certain, each), is_satisfied(record, possible, each))
  })
}

// Recovers what `settle` found, and sums it up for a term.
fn progress_given(
  record: Record,
  statuses: [Status?],
  outlook: Outlook,
  term_start: Day,
) -> Progress {
  proved require are_statuses(record, statuses)
  claim describes(result, settled(record, outlook), term_start)

  stands = statuses.map(status => match status {
    none | some(:cleared) => true
    some(:provisional) => outlook is :best_case
    some(:blocked) => false
  })

  prove every at in 0..stands.size { stands[at] == can_stand(record, outlook, at) } by {
    graded_stands(record, outlook, at)
  }

  progress_at(record, Basis { outlook, stands }, term_start)
}
