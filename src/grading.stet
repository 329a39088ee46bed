// The routes by which an instructor sees a class, and posts its final grades, and by which a
// registrar removes one.
import error
import json { Json }
import sql { Row }
import server/db { Page, Tx }
import server/http
import server/verbs { Verbs }
import ./access { Grader, Recorder }
import ./catalog { Paging }
import ./grades { Grade, PostedGrade }
import ./states { EnrollmentRow }

pub fn add_routes(edit router: http.Router<access.Login>) {
  router.query("GET /terms/:term/courses/:course/grades", list_class)
  router.change("POST /terms/:term/courses/:course/grades", post_grades)
  router.change("DELETE /students/:student/enrollments/:id/grade", remove_grade)
}

data Classmate is Row { student_id: Int, name: Text, grade: Grade? }
Classmate is Json { writes_null = true }

fn list_class(grader: Grader, edit tx: Tx, paging: Paging) -> Page<Classmate> {
  class: sql.Rows<Classmate> = """
    select student_id, name, grade
    from {access.class_of(grader)} join {access.names()} account on account.id = student_id
    """
  tx.page<Classmate>(class, "student_id", paging.page())
}

data Mark { student_id: Int, grade: PostedGrade }
data GradeSheet is Json { grades: List<Mark> }

// Saves all of the sheet or none of it. A student who isn't on it is left as they were, and a
// second grade for one who has been graded is a correction.
fn post_grades(grader: Grader, edit tx: Tx, sheet: GradeSheet) {
  class = access.class_of(grader)
  listed = sheet.grades.map(mark => mark.student_id)
  var unmarked = Map.of(
    tx.all<EnrollmentRow>("select {states.columns} from {class} where student_id = any({listed})"),
    enrollment => (enrollment.student_id, enrollment.state()),
  )
  var corrected = List<Int>()
  for at, mark in sheet.grades {
    state = unmarked.swap_remove(mark.student_id)
      else fail bad_student(at, "isn't in this class, or is listed twice")
    match state {
      :unfinished => {}
      :withdrawn => fail bad_student(at, "has withdrawn from this class")
      :graded(earlier) => if earlier != mark.grade { corrected.push(mark.student_id) }
    }
  }

  posted_at = access.posting_time(edit tx, listed)
  if not corrected.is_empty() { access.keep_grades(edit tx, grader, corrected, posted_at) }
  for grade, marks in sheet.grades.group_by(mark => mark.grade) {
    tx.execute("""
      update {class} set grade = {grade}, graded_at = {posted_at}, graded_by = {grader.id}
      where student_id = any({marks.map(mark => mark.student_id)})
        and grade is distinct from {grade}
      """)
  }
}

fn bad_student(at: Int, take reason: error.Sentence) -> error.Error {
  error.with_field(error.bad_request(reason), "grades[{at}].student_id")
}

// The grades that it had before a correction go too, or the audit would still count them.
fn remove_grade(recorder: Recorder, edit tx: Tx, id: Int) {
  tx.must_change("""
    update {access.enrollments_of(recorder.as_enroller())}
    set grade = null, graded_at = null, graded_by = null
    where id = {id} and grade <> {Grade.w}
    """)
  tx.execute("delete from {access.corrected_grades_of(recorder)} where enrollment_id = {id}")
  states.count_and_check_quota(edit tx, recorder.as_enroller())
}
