// The terms that audit.stet's claims use.
part of audit

// The enrollment at `at` belongs on the list.
spec fn is_due(case: Case, at: Int, term: Code?) -> Bool {
  0 <= at < case.file.entries.size
    and standing.is_status(case.file.record, at, :blocked)
    and if term is some(code) { case.file.entries[at].term == code }
}

spec fn is_about(finding: Finding, case: Case, at: Int) -> Bool {
  opaque
  finding.student_id == case.student.id
    and finding.student_name == case.student.name
    and replies.shows(finding.enrollment.value, case.file, at)
    and if finding.is_lost_to_grades { history.has_later_grade(case.file, at) }
}

spec fn lists_all(findings: [Finding], case: Case, term: Code?) -> Bool {
  every at in 0..case.file.entries.size {
    if is_due(case, at, term) {
      any finding in findings { is_about(finding, case, at) }
    }
  }
}

spec fn is_from(finding: Finding, case: Case, term: Code?) -> Bool {
  any at in 0..case.file.entries.size { is_due(case, at, term) and is_about(finding, case, at) }
}

spec fn is_on_page(case: Case, next: Int?) -> Bool {
  if next is some(last_id) { case.student.id <= last_id }
}

spec fn is_rising(cases: [Case], after: Int) -> Bool {
  every i, case in cases {
    after < case.student.id and every j in 0..i { cases[j].student.id < case.student.id }
  }
}

// These have all been looked at, and their blocked enrollments are among `findings`.
spec fn is_covered(seen: [Case], after: Int, findings: [Finding], term: Code?) -> Bool {
  every case in seen { case.student.id <= after and lists_all(findings, case, term) }
}

// Each is a blocked enrollment of a student who has been read, up to `after`.
spec fn are_found(findings: [Finding], after: Int, term: Code?) -> Bool {
  every finding in findings {
    any read_batch(_, _, _, _) returned batch {
      any case in batch { case.student.id <= after and is_from(finding, case, term) }
    }
  }
}

spec fn has_student(cases: [Case], id: Int) -> Bool {
  any case in cases { case.student.id == id }
}
