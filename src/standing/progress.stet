// Sums up a record as one term sees it, so that testing a rule doesn't search the record again for
// each of its conditions.
part of standing

data Progress {
  best_grades: Map<Text, Grade>,  // From earlier terms and transfers, by course.
  credits: List<Int>,             // Those earned at each grade or better, by the grade's position.
  companions: Map<Text, Grade?>,  // The courses that stand in the term itself, with any grade.
}

// There's one for each course and not for each attempt, so a repeat adds no credits.
data CourseResult { best_grade: Grade?, credits: Credits }

spec fn describes(progress: Progress, view: View, term_start: Day) -> Bool {
  (every course: Text, minimum: Grade {
    reaches(progress.best_grades.get(course), minimum) == passes(view, course, minimum, term_start)
  })
    and (every course: Text, minimum: Grade? {
      progress.has_companion(course, minimum) == takes(view, course, minimum, term_start)
    })
    and every minimum: Grade {
      progress.credits.get(Int(minimum)) is some(total)
        and total == earned(view, minimum, term_start)
    }
}

fn progress_at(record: Record, basis: Basis, term_start: Day) -> Progress {
  require basis.stands.size == record.enrollments.size
  claim describes(result, view_of(record, basis), term_start)

  best_grades = best_grades_before(record, basis, term_start)
  results = record.credits.entry_list().map(course => {
    CourseResult { best_grade: best_grades.get(course.key), credits: course.value }
  })

  credits = Grade.all.map(minimum => results.sum(each => Int(each.credits_at(minimum))))
  Progress { best_grades, credits, companions: courses_in(record, basis, term_start) }
}

fn best_grades_before(record: Record, basis: Basis, term_start: Day) -> Map<Text, Grade> {
  require basis.stands.size == record.enrollments.size
  claim every course: Text, minimum: Grade {
    reaches(result.get(course), minimum)
      == passes(view_of(record, basis), course, minimum, term_start)
  }

  var best = Map<Text, Grade>()
  for at, attempt in record.enrollments {
    invariant every course: Text, minimum: Grade {
      reaches(best.get(course), minimum) == any i in 0..at {
        record.enrollments[i].course == course
          and record.enrollments[i].term_start < term_start
          and reaches(counted_grade(record.enrollments[i], basis.outlook, basis.stands[i]), minimum)
      }
    }

    if attempt.term_start >= term_start { continue }
    grade = counted_grade(attempt, basis.outlook, basis.stands[at]) else continue
    if not reaches(best.get(attempt.course), grade) { best[attempt.course] = grade }
  }

  for at, transfer in record.transfers {
    invariant every course: Text, minimum: Grade {
      reaches(best.get(course), minimum)
        == (passes_here(view_of(record, basis), course, minimum, term_start) or any i in 0..at {
          record.transfers[i].course == course
            and record.transfers[i].finished < term_start
            and is_good_enough(record.transfers[i].grade, minimum)
        })
    }

    if transfer.finished >= term_start { continue }
    if not reaches(best.get(transfer.course), transfer.grade) {
      best[transfer.course] = transfer.grade
    }
  }

  best
}

fn counted_grade(attempt: Enrollment, outlook: Outlook, stands: Bool) -> Grade? {
  if attempt.grade is none and outlook is :best_case and stands { :a_plus } else { attempt.grade }
}

// A student takes a course once in a term, but history.stet adds an attempt for each of its earlier
// states. The best of them counts.
fn courses_in(record: Record, basis: Basis, term_start: Day) -> Map<Text, Grade?> {
  require basis.stands.size == record.enrollments.size
  claim every course: Text, minimum: Grade? {
    is_among(result, course, minimum) == takes(view_of(record, basis), course, minimum, term_start)
  }

  var courses = Map<Text, Grade?>()
  for at, other in record.enrollments {
    invariant every course: Text, minimum: Grade? {
      is_among(courses, course, minimum) == any i in 0..at {
        is_companion(view_of(record, basis), i, course, minimum, term_start)
      }
    }

    if other.term_start != term_start or not basis.stands[at] or other.grade == :w { continue }
    grade = counted_grade(other, basis.outlook, basis.stands[at])
    if not is_among(courses, other.course, grade) { courses[other.course] = grade }
  }

  courses
}

// Whether the course is there, with a grade that meets the minimum if there is one.
fn is_among(courses: Map<Text, Grade?>, course: Str, minimum: Grade?) -> Bool {
  grade = courses.get(course) else return false
  if minimum is some(needed) { reaches(grade, needed) } else { true }
}

fn reaches(grade: Grade?, minimum: Grade) -> Bool { grade is some(given) and given.meets(minimum) }

fn CourseResult.credits_at(self, minimum: Grade) -> Credits {
  if reaches(@best_grade, minimum) { @credits } else { 0 }
}

fn Progress.has_passed(self, course: Str, minimum: Grade) -> Bool {
  reaches(@best_grades.get(course), minimum)
}

fn Progress.has_companion(self, course: Str, minimum: Grade?) -> Bool {
  is_among(@companions, course, minimum)
}

fn Progress.meets(self, rule: Rule) -> Bool {
  claim result == holds_by(self, rule)

  match rule {
    :all_of(group) => group.rules.all(inner => @meets(inner))
    :any_of(group) => group.rules.any(inner => @meets(inner))
    :course(wanted) => @has_passed(wanted.course, wanted.min_grade)
    :together(wanted) => @has_companion(wanted.course, wanted.min_grade)
    :credits(wanted) => @credits[Int(wanted.min_grade)] >= wanted.at_least
  }
}
