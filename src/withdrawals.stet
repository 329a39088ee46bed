// The routes by which a registrar withdraws a student from a course, and undoes that. A withdrawn
// enrollment has the grade W.
import error
import server/db { Tx }
import server/http
import server/verbs { Verbs }
import ./access { Recorder }
import ./grades { Grade }
import ./states

pub fn add_routes(edit router: http.Router<access.Login>) {
  router.change("PUT /students/:student/enrollments/:id/withdrawal", withdraw)
  router.change("DELETE /students/:student/enrollments/:id/withdrawal", reinstate)
}

fn withdraw(recorder: Recorder, edit tx: Tx, id: Int) {
  enroller = recorder.as_enroller()
  enrolled = access.enrollments_of(enroller)
  match states.find(edit tx, enroller, id).state() {
    :unfinished => tx.must_change("update {enrolled} set grade = {Grade.w} where id = {id}")
    :withdrawn => {}
    :graded(_) => fail error.conflict("That course already has its grade.", code: "already_graded")
  }
}

// Fails with 404 unless the enrollment is withdrawn.
fn reinstate(recorder: Recorder, edit tx: Tx, id: Int) {
  enroller = recorder.as_enroller()
  enrolled = access.enrollments_of(enroller)
  tx.must_change("update {enrolled} set grade = null where id = {id} and grade = {Grade.w}")
  states.count_and_check_quota(edit tx, enroller)
}
