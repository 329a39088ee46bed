// Finds the blocked enrollments that another falls with, for the audit's `falls_with`.
part of standing

// If an enrollment is blocked only because others are, returns the positions of those that it
// relies on directly. Otherwise the list is empty.
pub fn falls_with(record: Record, statuses: [Status?], at: Size) -> List<Size> {
  proved require are_statuses(record, statuses)
  claim result.is_empty() or statuses[at] == :blocked
  claim every other_at in result {
    other_at < statuses.size
      and statuses[other_at] == :blocked
      and record.enrollments[other_at].term_start <= record.enrollments[at].term_start
  }

  if statuses[at] != :blocked { return [] }
  enrollment = record.enrollments[at]
  unfallen = progress_at(record, all_standing(record, :best_case), enrollment.term_start)
  if not enrollment.requirements.all(each => is_satisfied(record, unfallen, each)) { return [] }

  // These are the conditions that would be met if nothing had fallen.
  actual = progress_given(record, statuses, :best_case, enrollment.term_start)
  lost = enrollment.requirements.flat_map(each => {
    if record.is_waived(each) { return [] }
    each.rule.conditions_where(part => unfallen.meets(part) and not actual.meets(part))
  })

  var fallen = List<Size>()
  for other_at, other in record.enrollments {
    if statuses[other_at] != :blocked { continue }
    if lost.any(each => would_help(record, actual, other, each, enrollment.term_start)) {
      fallen.push(other_at)
    }
  }

  fallen
}

// Whether `other`, if it stood, would count toward a condition of an enrollment whose term starts
// then.
fn would_help(
  record: Record,
  progress: Progress,
  other: Enrollment,
  condition: Rule,
  term_start: Day,
) -> Bool {
  match condition {
    :all_of(_) | :any_of(_) => false
    :course(wanted) => other.course == wanted.course and other.term_start < term_start
    :together(wanted) => other.course == wanted.course and other.term_start == term_start
    :credits(wanted) => other.term_start < term_start
      and record.credits.get(other.course) != 0
      and not progress.has_passed(other.course, wanted.min_grade)
  }
}
