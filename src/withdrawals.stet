// The routes by which a registrar withdraws a student from a course, and undoes that. A withdrawn
// enrollment has the grade W. It has no `graded_at`, so the audit never takes it back.
import error
import sql { Row }
import server/db { Tx }
import server/http
import server/verbs { Verbs }
import ./access { Recorder }
import ./enrollments
import ./grades { Grade }

pub fn add_routes(edit router: http.Router<access.Login>) {
  router.change("PUT /students/:student/enrollments/:id/withdrawal", withdraw)
  router.change("DELETE /students/:student/enrollments/:id/withdrawal", reinstate)
}

data Outcome is Row { grade: Grade? }

fn withdraw(recorder: Recorder, edit tx: Tx, id: Int) {
  enrolled = access.enrollments_of(recorder.as_enroller())
  match error.found(tx.one<Outcome>("select grade from {enrolled} where id = {id}")).grade {
    none => tx.must_change("update {enrolled} set grade = 'W' where id = {id}")
    some(:w) => {}
    some(_) => fail error.conflict("That course already has its grade.", code: "already_graded")
  }
}

fn reinstate(recorder: Recorder, edit tx: Tx, id: Int) {
  enrolled = access.enrollments_of(recorder.as_enroller())
  tx.must_change("update {enrolled} set grade = null where id = {id} and grade = 'W'")
  enrollments.recheck_quota(edit tx, recorder.as_enroller())
}
