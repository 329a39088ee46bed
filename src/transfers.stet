// The routes by which a registrar records a course that was passed elsewhere, as one of ours.
import error
import json { Json }
import sql { Row }
import time { Date }
import server/db { Db, Page, Tx }
import server/http { Created }
import server/verbs { Verbs }
import ./access { Reader, Recorder }
import ./catalog { Code, Paging }
import ./grades { PassingGrade }

pub fn add_routes(edit router: http.Router<access.Login>) {
  router.query("GET /students/:student/transfers", list_transfers)
  router.change("POST /students/:student/transfers", add_transfer)
  router.change("DELETE /students/:student/transfers/:id", remove_transfer)
}

data TransferReply is Json, Row {
  id: Int,
  course: Text,
  grade: PassingGrade,
  institution: Text,
  finished_on: Date,
}

fn list_transfers(reader: Reader, edit tx: Tx, paging: Paging) -> Page<TransferReply> {
  transfers: sql.Rows<TransferReply> = "select * from {access.file_of(reader).transfers}"
  tx.page<TransferReply>(transfers, "id", paging.page())
}

type Institution = Text where 1 <= it.char_count() <= 200

data NewTransfer is Json {
  course: Code,
  grade: PassingGrade,
  institution: Institution,
  finished_on: Date,
}

fn add_transfer(recorder: Recorder, edit tx: Tx, new: NewTransfer) -> Created<TransferReply> {
  // Nothing is saved unless the course finished today or earlier.
  claim before Db.write {
    any Clock.now() returned now { new.finished_on <= time.date(now) }
  }

  if new.finished_on > time.date(Clock.now()) {
    fail error.with_field(error.bad_request("can't be after today"), "finished_on")
  }

  _ = catalog.find_course(edit tx, new.course)
  added = tx.execute_one<TransferReply>("""
    insert into {access.transfers_of(recorder)} (student_id, course, grade, institution, finished_on)
    values ({recorder.student_id}, {new.course}, {new.grade}, {new.institution}, {new.finished_on})
    on conflict (student_id, course) do nothing returning *
    """)
    else fail error.conflict(
      "The student has already transferred that course.",
      code: "already_transferred",
    )
  Created(added)
}

fn remove_transfer(recorder: Recorder, edit tx: Tx, id: Int) {
  tx.must_change("delete from {access.transfers_of(recorder)} where id = {id}")
}
