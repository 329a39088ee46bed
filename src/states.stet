// An enrollment's state, for the routes that change it, and the quota on unfinished enrollments.
import error
import sql { Row }
import server/db { Tx }
import server/row
import ./access { Enroller }
import ./catalog { Code }
import ./grades { Grade }

// An enrollment starts unfinished, and only then can it be dropped, withdrawn or first graded.
// Undoing a withdrawal or removing a grade makes it unfinished again.
pub type State = unfinished | withdrawn | graded(Grade)

// The column `grade` holds the state. It's null while unfinished, and `Grade.w` while withdrawn.
pub data EnrollmentRow is Row { id: Int, student_id: Int, term: Code, grade: Grade? }

pub const columns: Sql = "id, student_id, term, grade"

pub fn EnrollmentRow.state(self) -> State {
  match @grade {
    none => :unfinished
    some(:w) => :withdrawn
    some(grade) => :graded(grade)
  }
}

// Fails with 404 unless the enrollment is this student's.
pub fn find(edit tx: Tx, enroller: Enroller, id: Int) -> EnrollmentRow {
  enrolled = access.enrollments_of(enroller)
  error.found(tx.one<EnrollmentRow>("select {columns} from {enrolled} where id = {id}"))
}

// For each student, over all terms.
const max_unfinished = 40

// Refuses a change that has left a student with this many unfinished courses, if that's too many.
// Every change that adds one has to call this, or `count_and_check_quota`.
pub fn check_quota(unfinished: Int) {
  if unfinished > max_unfinished {
    fail error.conflict(
      "A student can have {max_unfinished} unfinished courses.",
      code: "over_quota",
    )
  }
}

// For a route that doesn't read the student's file, which would cost much more than this count.
pub fn count_and_check_quota(edit tx: Tx, enroller: Enroller) {
  enrolled = access.enrollments_of(enroller)
  check_quota(row.required(tx.one<Int>("select count(*) from {enrolled} where grade is null")))
}
