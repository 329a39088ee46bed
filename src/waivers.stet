// The routes by which an adviser excuses one student from one requirement.
import error
import json { Json }
import sql { Row }
import server/db { Page, Tx }
import server/http { Created }
import server/row
import server/verbs { Verbs }
import ./access { Adviser, Reader }
import ./catalog { Paging }

pub fn add_routes(edit router: http.Router<access.Login>) {
  router.query("GET /students/:student/waivers", list_waivers)
  router.change("POST /students/:student/waivers", grant)
  router.change("DELETE /students/:student/waivers/:id", revoke)
}

data WaiverReply is Json, Row {
  id: Int,
  requirement_id: Int,
  course: Text,
  requirement: Text,
  is_in_force: Bool,  // False once the department has reworded or removed the requirement.
  adviser_id: Int,
  reason: Text,
  granted_at: Moment,
}

fn shown_to(reader: Reader) -> sql.Rows<WaiverReply> {
  """
    select waiver.id, requirement_id, course, name as requirement,
      retired_at is null as is_in_force, adviser_id, reason, granted_at
    from {access.file_of(reader).waivers} join requirement on requirement.id = requirement_id
    """
}

fn list_waivers(reader: Reader, edit tx: Tx, paging: Paging) -> Page<WaiverReply> {
  tx.page<WaiverReply>(shown_to(reader), "id", paging.page())
}

type Reason = Text where 1 <= it.char_count() <= 2_000

// The requirement is named by its id, so that the waiver is of the wording that the adviser saw.
data NewWaiver is Json { requirement_id: Int, reason: Reason }

fn grant(adviser: Adviser, edit tx: Tx, new: NewWaiver) -> Created<WaiverReply> {
  is_in_force = tx.one<Bool>(
    "select retired_at is null from requirement where id = {new.requirement_id}"
  ) else fail error.not_found("There's no such requirement.")
  if not is_in_force {
    fail error.conflict("That requirement has been reworded or removed.", code: "retired")
  }

  id = tx.execute_one<Int>("""
    insert into {access.waivers_of(adviser)} (student_id, requirement_id, adviser_id, reason)
    values ({adviser.student_id}, {new.requirement_id}, {adviser.id}, {new.reason})
    on conflict (student_id, requirement_id) do nothing returning id
    """)
    else fail error.conflict("The student already has that waiver.", code: "already_waived")
  Created(row.required(tx.find<WaiverReply>(shown_to(adviser.as_reader()), id)))
}

fn revoke(adviser: Adviser, edit tx: Tx, id: Int) {
  tx.must_change("delete from {access.waivers_of(adviser)} where id = {id}")
}
