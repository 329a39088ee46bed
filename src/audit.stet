// The registrar's list of the enrollments that don't stand.
part audit/meaning

import format
import json { Json }
import tasks
import server/db { Tx }
import server/http
import server/verbs { Verbs }
import ./access { Named, Registrar }
import ./catalog { Code }
import ./files { File }
import ./history { History }
import ./replies { EnrollmentReply }
import ./standing { Status }

pub fn add_routes(edit router: http.Router<access.Login>) {
  options = http.Options { time_limit: 10m, cpu: files.cpu_limit }
  router.with(options, group => group.query("GET /audit", audit))
}

// How many students' files are read at a time.
const batch_size = 100

// A page ends early after this long, which is well within what the server lets a request compute
// for.
const page_time = 2s

type StudentCount = Int where 1 <= it <= 200

// A page has all of the findings for up to `limit` students, so companions are never split up.
data Wanted is http.Query { term: Code? = none, after: Int = 0, limit: StudentCount = 200 }

data Report { items: List<Finding>, next: Int? }
Report is Json { writes_null = true }

data Finding {
  student_id: Int,
  student_name: Text,
  is_lost_to_grades: Bool,
  enrollment: format.Flat<EnrollmentReply>,
}

// A student who has an unfinished course.
type Case { student: Named, file: File }
  claim @student.id == @file.record.student_id

fn audit(registrar: Registrar, edit tx: Tx, wanted: Wanted) -> Report {
  // A page lists every blocked enrollment of each student up to `next`.
  claim if succeeds {
    every read_batch(_, _, _, _) returned batch {
      every case in batch {
        if is_on_page(case, result.next) { lists_all(result.items, case, wanted.term) }
      }
    }
  }

  // It lists no other.
  claim if succeeds {
    every finding in result.items {
      any read_batch(_, _, _, _) returned batch {
        any case in batch {
          is_on_page(case, result.next) and is_from(finding, case, wanted.term)
        }
      }
    }
  }

  // Each batch starts where the last one ended.
  claim before read_batch(_, _, term, from) {
    term == wanted.term
      and if last read_batch(_, _, _, _) returned batch {
        batch.last() is some(case) and from == case.student.id
      } else {
        from == wanted.after
      }
  }

  // The next page starts after a student who was read, and the list only ends when none is left.
  claim if succeeds {
    if result.next is some(next) {
      next > wanted.after and any read_batch(_, _, _, _) returned batch { has_student(batch, next) }
    } else {
      last read_batch(_, _, _, _) returned batch and batch.size == 0
    }
  }

  // However costly the files are, it starts on no other student once its time is up.
  claim before Case.findings {
    after Case.findings returned _ { may_go_on returned true }
  }

  if wanted.term is some(term) { _ = catalog.find_term(edit tx, term) }

  var items = List<Finding>(), students_listed = 0, after = wanted.after
  var deadline: MonotonicTime? = none
  loop {
    invariant if after == wanted.after {
      students_listed == 0
    } else {
      after > wanted.after and any read_batch(_, _, _, _) returned seen { has_student(seen, after) }
    }

    invariant if last read_batch(_, _, _, _) returned seen {
      seen.last() is some(case) and after == case.student.id
    } else {
      after == wanted.after
    }

    invariant are_found(items, after, wanted.term)
    invariant every read_batch(_, _, _, _) returned seen {
      is_covered(seen, after, items, wanted.term)
    }

    batch = read_batch(edit tx, registrar, wanted.term, after)
    if batch.is_empty() { return Report { items, next: none } }
    past = history.read(edit tx, registrar, batch.map(case => case.file))

    // The first reads aren't counted, or a slow database would leave time for only one student.
    ends_at = deadline else (Clock.monotonic() + page_time)
    deadline = ends_at

    spec start = after
    for at, case in batch {
      invariant after == if at == 0 { start } else { batch[at - 1].student.id }
      invariant after > wanted.after or students_listed == 0
      invariant are_found(items, after, wanted.term)
      invariant is_covered(batch[..at], after, items, wanted.term)
      invariant every read_batch(_, _, _, _) returned seen {
        identical(seen, batch) or is_covered(seen, after, items, wanted.term)
      }

      findings = case.findings(wanted.term, past)
      if not findings.is_empty() {
        if students_listed == wanted.limit { return Report { items, next: after } }
        students_listed += 1
      }

      items.append(findings)
      after = case.student.id
      if not may_go_on(ends_at) { return Report { items, next: after } }
    }
  }
}

// Gives other requests a turn, and says whether this one has time left.
fn may_go_on(deadline: MonotonicTime) -> Bool { tasks.yield_now() and Clock.monotonic() < deadline }

// Reads the files of the next students who have an unfinished course.
fn read_batch(edit tx: Tx, registrar: Registrar, term: Code?, after: Int) -> List<Case> {
  claim if succeeds { is_rising(result, after) }
  claim if succeeds {
    any students_after(_, _, asked, from) returned students {
      asked == term
        and from == after
        and result.size == students.size
        and every i, case in result { case.student == students[i] }
    }
  }

  claim if succeeds {
    every case in result {
      any files.read_all(_, _) returned found {
        found.get(case.student.id) is some(file) and identical(file, case.file)
      }
    }
  }

  students = students_after(edit tx, registrar, term, after)
  if students.is_empty() { return [] }

  var batch = files.read_all(edit tx, access.files_of(registrar, students.map(each => each.id)))
  var cases = List<Case>(), previous = after
  for at, student in students {
    invariant cases.size == at and every i in 0..at { cases[i].student == students[i] }
    invariant is_rising(cases, after)
      and previous >= after
      and every case in cases { case.student.id <= previous }

    if student.id <= previous { panic("the query puts them in order") }
    previous = student.id
    file = batch.swap_remove(student.id) else panic("they have an enrollment in this snapshot")
    cases.push(Case { student, file })
  }

  cases
}

fn students_after(edit tx: Tx, registrar: Registrar, term: Code?, after: Int) -> List<Named> {
  var unfinished = access.enrollments(registrar).where("grade is null and student_id > {after}")
  if term is some(code) { unfinished = unfinished.where("term = {code}") }
  tx.all<Named>("""
    select id, name from {access.names()} account
    where id in (
      select distinct student_id from {unfinished} order by student_id limit {batch_size})
    order by id
    """)
}

// The positions of the blocked enrollments in a term, or in every term.
fn Case.blocked_in(self, statuses: [Status?], term: Code?) -> List<Size> {
  proved require standing.are_statuses(@file.record, statuses)
  claim every at in 0..@file.entries.size { result.has(at) == is_due(self, at, term) }
  claim every at in result { is_due(self, at, term) }

  var blocked = List<Size>()
  for at, entry in @file.entries {
    if statuses[at] == :blocked and (term is none or term == entry.term) { blocked.push(at) }
  }

  blocked
}

fn Case.findings(self, term: Code?, past: History) -> List<Finding> {
  claim lists_all(result, self, term)
  claim every finding in result { is_from(finding, self, term) }

  statuses = standing.statuses(@file.record)
  @blocked_in(statuses, term).map(at => Finding {
    student_id: @student.id,
    student_name: @student.name,
    is_lost_to_grades: past.is_lost_to_grades(@file, at),
    enrollment: format.Flat(replies.for_entry(@file, statuses, at)),
  })
}
