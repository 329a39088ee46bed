// The routes by which an instructor sees a class, and posts its final grades, and by which a
// registrar removes one.
import error
import json { Json }
import sql { Row }
import server/db { Page, Tx }
import server/http
import server/verbs { Verbs }
import ./access { Grader, Recorder }
import ./catalog { Paging }
import ./grades { Grade, Mark }
import ./history
import ./states

pub fn add_routes(edit router: http.Router<access.Login>) {
  router.query("GET /terms/:term/courses/:course/grades", list_class)
  router.change("POST /terms/:term/courses/:course/grades", post_grades)
  router.change("DELETE /students/:student/enrollments/:id/grade", remove_grade)
}

data Classmate is Row { student_id: Int, name: Text, grade: Grade? }
Classmate is Json { writes_null = true }

fn list_class(grader: Grader, edit tx: Tx, paging: Paging) -> Page<Classmate> {
  class: sql.Rows<Classmate> = """
    select student_id, name, grade
    from {access.class_of(grader)} join {access.names()} account on account.id = student_id
    """
  tx.page<Classmate>(class, "student_id", paging.page())
}

data GradeSheet is Json { grades: List<Mark> }

// Saves all of the sheet or none of it. A student who isn't on it is left as they were, and a
// second grade for one who has been graded is a correction.
fn post_grades(grader: Grader, edit tx: Tx, sheet: GradeSheet) {
  roll = access.roll_of(edit tx, grader, sheet.grades.map(mark => mark.student_id))
  var unmarked = Map.of(roll.enrollments, each => (each.student_id, each.state()))
  for at, mark in sheet.grades {
    state = unmarked.swap_remove(mark.student_id)
      else fail bad_student(at, "isn't in this class, or is listed twice")
    if state is :withdrawn { fail bad_student(at, "has withdrawn from this class") }
  }

  history.save_grades(edit tx, grader, roll, sheet.grades)
}

fn bad_student(at: Int, take reason: error.Sentence) -> error.Error {
  error.with_field(error.bad_request(reason), "grades[{at}].student_id")
}

fn remove_grade(recorder: Recorder, edit tx: Tx, id: Int) {
  history.erase_grades(edit tx, recorder, id)
  states.count_and_check_quota(edit tx, recorder.as_enroller())
}
