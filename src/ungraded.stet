// The registrar's list of a term's enrollments that still need a grade. What relies on one of them
// is provisional, so the audit doesn't show that a student was left off a sheet.
import json { Json }
import sql { Row }
import server/db { Page, Tx }
import server/http
import server/verbs { Verbs }
import ./access { Registrar }
import ./catalog { Code, Paging }

pub fn add_routes(edit router: http.Router<access.Login>) {
  router.query("GET /terms/:term/ungraded", list_ungraded)
}

data Awaited is Json, Row {
  id: Int,
  student_id: Int,
  student_name: Text,
  course: Text,
  instructor_id: Int,
}

fn list_ungraded(registrar: Registrar, edit tx: Tx, term: Code, paging: Paging) -> Page<Awaited> {
  _ = catalog.find_term(edit tx, term)
  awaited: sql.Rows<Awaited> = """
    select enrollment.id, student_id, name as student_name, course, instructor_id
    from {access.enrollments(registrar)}
    join offering using (term, course)
    join {access.names()} account on account.id = student_id
    where term = {term} and grade is null
    """
  tx.page<Awaited>(awaited, "id", paging.page())
}
