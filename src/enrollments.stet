// The routes for registering, dropping a course, and seeing where a student stands.
import error
import json { Json }
import time
import server/db { Tx }
import server/http { Created }
import server/verbs { Verbs }
import ./access { Enroller, Reader }
import ./catalog { Code, Term }
import ./files
import ./history
import ./replies { EnrollmentReply }
import ./states

pub fn add_routes(edit router: http.Router<access.Login>) {
  router.with(http.Options { cpu: files.cpu_limit }, group => {
    group.query("GET /students/:student/enrollments", list_enrollments)
    group.change("POST /students/:student/enrollments", enroll)
  })

  router.change("DELETE /students/:student/enrollments/:id", drop)
}

data Listing is Json { items: List<EnrollmentReply> }

fn list_enrollments(reader: Reader, edit tx: Tx) -> Listing {
  claim if succeeds {
    any files.read_one(_, _) returned file {
      file.record.student_id == reader.student_id and replies.shows_all(result.items, file)
    }
  }

  Listing { items: replies.for_file(files.read_one(edit tx, reader)) }
}

data NewEnrollment is Json { term: Code, course: Code }

// A blocked enrollment is saved like any other. It may only be waiting for its companion, which has
// to be added second, or for a waiver.
fn enroll(enroller: Enroller, edit tx: Tx, new: NewEnrollment) -> Created<EnrollmentReply> {
  claim if succeeds {
    result.value.term == new.term and result.value.course == new.course
  }

  claim if succeeds {
    any files.read_one(_, _) returned file {
      file.record.student_id == enroller.student_id
        and any at in 0..file.entries.size { replies.shows(result.value, file, at) }
    }
  }

  // Students only put themselves in a term that's open, and no more than 30 days old.
  claim if succeeds and not enroller.is_registrar {
    any catalog.find_term(_, code) returned term {
      code == new.term
        and term.is_open
        and any Clock.now() returned now { time.days_between(term.starts_on, time.date(now)) <= 30 }
    }
  }

  _ = catalog.find_offering(edit tx, new.term, new.course)
  if not enroller.is_registrar {
    term = catalog.find_term(edit tx, new.term)
    check_open(term)
    check_in_time(term)
  }

  _ = tx.execute_one<Int>("""
    insert into {access.enrollments_of(enroller)} (student_id, term, course, grades_seen_until)
    values ({enroller.student_id}, {new.term}, {new.course},
      (select stamp from {history.seen_by(enroller)} seen))
    on conflict (student_id, term, course) do nothing returning id
    """)
    else fail error.conflict("The student is already enrolled.", code: "already_enrolled")

  // The reply needs the whole file, so counting from that saves a statement.
  shown = replies.for_file(files.read_one(edit tx, enroller.as_reader()))
  states.check_quota(shown.count(each => each.grade is none))

  added = shown.first_where(each => each.term == new.term and each.course == new.course)
  Created(added else panic("it has just been added"))
}

// The database also refuses to delete an enrollment that isn't unfinished.
fn drop(enroller: Enroller, edit tx: Tx, id: Int) {
  enrollment = states.find(edit tx, enroller, id)
  if not enroller.is_registrar { check_open(catalog.find_term(edit tx, enrollment.term)) }
  match enrollment.state() {
    :unfinished => tx.must_change("delete from {access.enrollments_of(enroller)} where id = {id}")
    :graded(_) => fail error.conflict(cannot_drop, code: "already_graded")

    // This has no code, because callers know it as the database's own refusal, which has none.
    :withdrawn => fail error.conflict(cannot_drop)
  }
}

const cannot_drop: error.Sentence = "A course that has its grade can't be dropped."

fn check_open(term: Term) {
  if not term.is_open {
    fail error.conflict("Registration for that term is closed.", code: "term_closed")
  }
}

// A course that's added to a term long past would never get a grade, and what relies on it would
// stay provisional.
const max_days_late = 30

fn check_in_time(term: Term) {
  if time.days_between(term.starts_on, time.date(Clock.now())) > max_days_late {
    fail error.conflict("That term started over {max_days_late} days ago.", code: "term_closed")
  }
}
