// The history of students' grades, which is kept for the audit's `is_lost_to_grades`. That tells a
// student who has stopped qualifying from one who never did.
//
// To decide it, we need to know which grades came after a registration. The clock can't say,
// because `now()` is when a transaction began, and a slow sheet can be saved after a registration
// that began later. So each student's grades are put in order by stamps. A stamp is a time, but all
// that matters is how it compares with the same student's other stamps.
//
// - A sheet's stamp is later than every stamp that its students have, in any class. It's saved in
//   `graded_at`, which can therefore be later than the real time of grading.
// - A registration saves the stamp of the student's latest grade in `grades_seen_until`. So a grade
//   came after a registration exactly when its stamp is later than that.
// - A correction keeps the grade that it replaces, with its stamps, in `corrected_grade`.
// - A removal erases a grade, its stamp and its corrections. A registration may have seen that
//   stamp, which is why a sheet also has to be later than every `grades_seen_until`.
// - A withdrawal has no stamp, so the audit never takes it back.
//
// This relies on serializable transactions, which behave as if they ran one at a time.
import sql { Row }
import server/db { Tx }
import server/row
import ./access { Enroller, Grader, Recorder, Registrar, Roll }
import ./files { Entry, File }
import ./grades { Grade, Mark }
import ./record { Enrollment, Record }
import ./requirements
import ./rules { Requirement }
import ./standing

// ## Keeping the history

pub data Seen is Row { stamp: Moment }

// The `grades_seen_until` for a new enrollment. It's a subquery, so that it needs no statement of
// its own. A student with no grades gets the epoch, which is before any stamp.
pub fn seen_by(enroller: Enroller) -> sql.Rows<Seen> {
  "select coalesce(max(graded_at), 'epoch') as stamp from {access.enrollments_of(enroller)}"
}

// Saves a sheet that has one mark for each student on the roll. A mark that repeats a student's
// grade changes nothing, not even its stamp.
pub fn save_grades(edit tx: Tx, grader: Grader, roll: Roll, marks: [Mark]) {
  class = access.class_of(grader)
  stamp = next_stamp(edit tx, roll)
  corrected = corrected_by(roll, marks)
  if not corrected.is_empty() {
    tx.execute("""
      insert into {access.corrected_grades_on(roll)}
        (student_id, enrollment_id, grade, posted_at, corrected_at)
      select student_id, id, grade, graded_at, {stamp} from {class}
      where id = any({corrected})
      on conflict (enrollment_id, grade) do update set corrected_at = excluded.corrected_at
      """)
  }

  for grade, alike in marks.group_by(mark => mark.grade) {
    tx.execute("""
      update {class} set grade = {grade}, graded_at = {stamp}, graded_by = {grader.id}
      where student_id = any({alike.map(mark => mark.student_id)})
        and grade is distinct from {grade}
      """)
  }
}

fn next_stamp(edit tx: Tx, roll: Roll) -> Moment {
  row.required(tx.one<Moment>("""
    select greatest(now(), greatest(graded_at, grades_seen_until) + {1ms})
    from {access.latest_stamps_on(roll)} latest
    """))
}

// The ids of the enrollments that already have a grade, and are marked with another.
fn corrected_by(roll: Roll, marks: [Mark]) -> List<Int> {
  marked = Map.of(marks, mark => (mark.student_id, mark.grade))
  roll.enrollments
    .filter(each => each.state() is :graded(earlier) and marked.get(each.student_id) != earlier)
    .map(each => each.id)
}

// Makes an enrollment unfinished again, or fails with 404 if it has no posted grade.
pub fn erase_grades(edit tx: Tx, recorder: Recorder, id: Int) {
  tx.must_change("""
    update {access.enrollments_of(recorder.as_enroller())}
    set grade = null, graded_at = null, graded_by = null
    where id = {id} and grade <> {Grade.w}
    """)
  tx.execute("delete from {access.corrected_grades_of(recorder)} where enrollment_id = {id}")
}

// ## Reading it

// An enrollment's stamps.
pub data Stamps is Row {
  graded: Moment?,     // That of its grade, if it has one.
  seen_until: Moment,  // Any grade with a later stamp came after this enrollment was made.
}

// Selects Stamps from an enrollment. One that was made before the service kept `grades_seen_until`
// has none, and the time of its registration is the best that's known.
pub const stamp_columns: Sql =
  "graded_at as graded, coalesce(grades_seen_until, registered_at) as seen_until"

fn Stamps.is_graded_since(self, stamp: Moment) -> Bool {
  @graded is some(graded) and graded > stamp
}

pub type History {
  corrected: Map<Int, List<CorrectedGrade>>,  // By the enrollment's id.
  required: Map<Text, List<Requirement>>,     // For the courses that were graded lately.
}

// A grade that an enrollment once had. If it had it twice, these are the first and the last stamps.
data CorrectedGrade is Row {
  enrollment_id: Int,
  grade: Grade,
  posted_at: Moment,
  corrected_at: Moment,
}

// Reads what `is_lost_to_grades` needs for any unfinished enrollment in these files.
pub fn read(edit tx: Tx, registrar: Registrar, files: [File]) -> History {
  rows = access.corrected_grades(registrar, files.map(file => file.record.student_id))
  corrected = tx.all<CorrectedGrade>("select * from {rows}").group_by(each => each.enrollment_id)
  courses = Set.of(files.flat_map(graded_lately))
  History { corrected, required: requirements.of_courses(edit tx, courses.keys()) }
}

// The courses that were graded after any of the unfinished enrollments was made.
fn graded_lately(file: File) -> List<Text> {
  unfinished = file.entries.filter(entry => entry.grade is none)
  since = unfinished.map(entry => entry.stamps.seen_until).min() else return []
  file.entries.filter(entry => entry.stamps.is_graded_since(since)).map(entry => entry.course)
}

// Whether a blocked enrollment would stand, if some of the grades that were posted since it was
// made were taken back.
//
// There's no need to try each way of doing that. A repeated course counts at its best, so we add
// each state that a course has been in since then as one more attempt at it.
pub fn History.is_lost_to_grades(self, file: File, at: Size) -> Bool {
  claim if result { has_later_grade(file, at) }

  since = file.entries[at].stamps.seen_until
  undone = file.entries.flat_map(entry => @earlier_states(entry, since))
  if undone.is_empty() { return false }
  standing.is_possible(Record { ..file.record, enrollments: file.record.enrollments + undone }, at)
}

// One of the student's grades was posted after the enrollment at `at` was made.
pub spec fn has_later_grade(file: File, at: Int) -> Bool {
  0 <= at < file.entries.size and any entry in file.entries {
    entry.stamps.graded is some(graded) and graded > file.entries[at].stamps.seen_until
  }
}

// What an enrollment was before each of the grades that it's been given since a stamp.
fn History.earlier_states(self, entry: Entry, since: Moment) -> List<Enrollment> {
  if not entry.stamps.is_graded_since(since) { return [] }
  (course, term_start) = (entry.course, entry.term_start)
  corrected = @corrected.get(entry.id) else []
  var states = corrected
    .filter(each => each.corrected_at > since)
    .map(each => Enrollment { course, term_start, grade: each.grade })

  // An unfinished course only counts if it stands, so it needs its requirements back.
  if corrected.all(each => each.posted_at > since) {
    states.push(Enrollment {
      course,
      term_start,
      grade: none,
      requirements: @required.get(course) else [],
    })
  }

  states
}
