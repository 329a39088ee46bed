// What students' grades used to be. That tells a student who has stopped qualifying from one who
// never did.
import sql { Row }
import server/db { Tx }
import ./access { Registrar }
import ./files { Entry, File }
import ./grades { Grade }
import ./record { Enrollment, Record }
import ./requirements
import ./rules { Requirement }
import ./standing

pub type History {
  corrected: Map<Int, List<CorrectedGrade>>,  // By the enrollment's id.
  required: Map<Text, List<Requirement>>,     // For the courses that were graded lately.
}

// A grade that an enrollment once had. If it had it twice, these are the first and the last times.
data CorrectedGrade is Row {
  enrollment_id: Int,
  grade: Grade,
  posted_at: Moment,
  corrected_at: Moment,
}

// Reads what `is_lost_to_grades` needs for any unfinished enrollment in these files.
pub fn read(edit tx: Tx, registrar: Registrar, files: [File]) -> History {
  rows = access.corrected_grades(registrar, files.map(file => file.record.student_id))
  corrected = tx.all<CorrectedGrade>("select * from {rows}").group_by(row => row.enrollment_id)
  courses = Set.of(files.flat_map(graded_lately))
  History { corrected, required: requirements.of_courses(edit tx, courses.keys()) }
}

// The courses that were graded after any of the unfinished enrollments was made.
fn graded_lately(file: File) -> List<Text> {
  unfinished = file.entries.filter(entry => entry.grade is none)
  since = unfinished.map(entry => entry.grades_seen_until).min() else return []
  file.entries.filter(entry => entry.is_graded_since(since)).map(entry => entry.course)
}

// Whether a blocked enrollment would stand, if some of the grades that were posted since it was
// made were taken back.
//
// There's no need to try each way of doing that. A repeated course counts at its best, so we add
// each state that a course has been in since then as one more attempt at it.
pub fn History.is_lost_to_grades(self, file: File, at: Size) -> Bool {
  claim if result { has_later_grade(file, at) }

  since = file.entries[at].grades_seen_until
  undone = file.entries.flat_map(entry => @earlier_states(entry, since))
  if undone.is_empty() { return false }
  standing.is_possible(Record { ..file.record, enrollments: file.record.enrollments + undone }, at)
}

// One of the student's grades was posted after the enrollment at `at` was made.
pub spec fn has_later_grade(file: File, at: Int) -> Bool {
  0 <= at < file.entries.size and any entry in file.entries {
    entry.graded_at is some(graded_at) and graded_at > file.entries[at].grades_seen_until
  }
}

// What an enrollment was before each of the grades that it's been given since a moment.
fn History.earlier_states(self, entry: Entry, since: Moment) -> List<Enrollment> {
  if not entry.is_graded_since(since) { return [] }
  (course, term) = (entry.course, entry.term_order)
  corrected = @corrected.get(entry.id) else []
  var states = corrected
    .filter(each => each.corrected_at > since)
    .map(each => Enrollment { course, term, grade: each.grade })

  // An unfinished course only counts if it stands, so it needs its requirements back.
  if corrected.all(each => each.posted_at > since) {
    states.push(Enrollment {
      course,
      term,
      grade: none,
      requirements: @required.get(course) else [],
    })
  }

  states
}
