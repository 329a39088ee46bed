// What a student has finished: each course once, at its best grade here or elsewhere.
import json { Json }
import server/db { Tx }
import server/http
import server/verbs { Verbs }
import ./access { Reader }
import ./catalog { Credits }
import ./files
import ./grades { Grade }
import ./record { Enrollment, Record, Transfer }

pub fn add_routes(edit router: http.Router<access.Login>) {
  options = http.Options { cpu: files.cpu_limit }
  router.with(options, group => group.query("GET /students/:student/transcript", show_transcript))
}

fn show_transcript(reader: Reader, edit tx: Tx) -> Transcript {
  claim if succeeds {
    any files.read_one(_, _) returned file {
      file.record.student_id == reader.student_id and is_transcript(result, file.record)
    }
  }

  transcript_of(files.read_one(edit tx, reader).record)
}

data Transcript is Json { credits: Int, courses: List<Line> }
data Line { course: Text, best_grade: Grade, credits: Int, is_transfer: Bool }

fn transcript_of(record: Record) -> Transcript {
  proved require every attempt in record.enrollments { record.credits.has(attempt.course) }
  proved require every transfer in record.transfers { record.credits.has(transfer.course) }
  claim is_transcript(result, record)

  var courses = List<Line>()
  taken = record.credits.entry_list()
  for at, course in taken {
    invariant every line in courses {
      any i in 0..at { taken[i].key == line.course }
    }

    // Each course so far that's due a line has exactly one.
    invariant every i in 0..at {
      if has_any_grade(record, taken[i].key) {
        courses.count(line => line.course == taken[i].key) == 1
      }
    }

    best_grade = best_grade_in(record, course.key) else continue
    credits = if best_grade.is_pass() { course.value } else { 0 }
    is_here = record.enrollments.any(each => each.course == course.key and each.grade == best_grade)
    courses.push(Line { course: course.key, best_grade, credits, is_transfer: not is_here })
  }

  Transcript { credits: courses.sum(line => line.credits), courses }
}

fn best_grade_in(record: Record, course: Str) -> Grade? {
  claim if result is some(grade) {
    is_best(record, course, grade)
  } else {
    not has_any_grade(record, course)
  }

  var best: Grade? = none
  for attempt in record.enrollments {
    if attempt.course != course { continue }
    grade = attempt.grade else continue
    if grade.is_at_least(best else grade) { best = grade }
  }

  for transfer in record.transfers {
    if transfer.course != course { continue }
    if transfer.grade.is_at_least(best else transfer.grade) { best = transfer.grade }
  }

  best
}

spec fn is_transcript(transcript: Transcript, record: Record) -> Bool {
  lines = transcript.courses
  transcript.credits == credits_earned(record)
    and transcript.credits == lines.sum(line => line.credits)
    and (every line in lines { is_line(line, record) })
    and every course: Text {
      if has_any_grade(record, course) { lines.count(line => line.course == course) == 1 }
    }
}

// The course has a grade, a withdrawal or a transfer.
spec fn has_any_grade(record: Record, course: Str) -> Bool {
  (any attempt in record.enrollments { attempt.course == course and attempt.grade is not none })
    or is_transferred(record, course)
}

spec fn is_transferred(record: Record, course: Str) -> Bool {
  any transfer in record.transfers { transfer.course == course }
}

// A line has its course's best grade, and all of its credits unless it was never passed.
spec fn is_line(line: Line, record: Record) -> Bool {
  is_best(record, line.course, line.best_grade)
    and line.is_transfer == not has_grade_here(record, line.course, line.best_grade)
    and record.credits.get(line.course) is some(worth)
    and line.credits == if is_passed(record, line.course) { worth } else { 0 }
}

spec fn has_grade_here(record: Record, course: Str, grade: Grade) -> Bool {
  any attempt in record.enrollments { attempt.course == course and attempt.grade == grade }
}

// Some attempt at the course got this grade, here or elsewhere, and none got a better one.
spec fn is_best(record: Record, course: Str, grade: Grade) -> Bool {
  (has_grade_here(record, course, grade)
      or any transfer in record.transfers { transfer.course == course and transfer.grade == grade })
    and (every attempt in record.enrollments {
      if attempt.course == course and attempt.grade is some(other) { Int(other) <= Int(grade) }
    })
    and every transfer in record.transfers {
      if transfer.course == course { Int(transfer.grade) <= Int(grade) }
    }
}

spec fn is_passed(record: Record, course: Str) -> Bool {
  is_transferred(record, course) or any attempt in record.enrollments {
    attempt.course == course and attempt.grade is some(grade) and grade is not :w | :f | :np
  }
}

spec fn credits_earned(record: Record) -> Int { credits_from(record, record.credits.entry_list()) }

spec fn credits_from(record: Record, courses: [MapEntry<Text, Credits>]) -> Int {
  courses.sum(course => if is_passed(record, course.key) { course.value } else { 0 })
}

// Taking a passed course again neither adds credits nor loses any, however it turns out.
pub proof fn a_repeat_changes_no_credits(record: Record, later: Record, repeat: Enrollment) {
  require is_passed(record, repeat.course), identical(later.credits, record.credits)
  require identical(later.enrollments, record.enrollments + [repeat])
  require identical(later.transfers, record.transfers)
  claim credits_earned(later) == credits_earned(record)
}

// Nor does transferring it.
pub proof fn a_transferred_repeat_changes_no_credits(
  record: Record,
  later: Record,
  repeat: Transfer,
) {
  require is_passed(record, repeat.course), identical(later.credits, record.credits)
  require identical(later.enrollments, record.enrollments)
  require identical(later.transfers, record.transfers + [repeat])
  claim credits_earned(later) == credits_earned(record)
}

// A withdrawal earns nothing, in any course, and loses nothing that was earned.
pub proof fn a_withdrawal_changes_no_credits(record: Record, later: Record, attempt: Enrollment) {
  require attempt.grade == :w, identical(later.credits, record.credits)
  require identical(later.enrollments, record.enrollments + [attempt])
  require identical(later.transfers, record.transfers)
  claim credits_earned(later) == credits_earned(record)
}
