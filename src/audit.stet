// The registrar's list of the enrollments that don't stand.
import format
import json { Json }
import server/db { Tx }
import server/http
import server/verbs { Verbs }
import ./access { Named, Registrar }
import ./catalog { Code }
import ./files { EnrollmentView, File }
import ./history { History }
import ./standing { Status }

pub fn add_routes(edit router: http.Router<Text>) {
  // If few are blocked, one page reads the file of every student.
  options = http.Options { time_limit: 10m, cpu: files.cpu_limit }
  router.with(options, group => group.query("GET /audit", audit))
}

// How many students' files are read at a time.
const batch_size = 100

type StudentCount = Int where 1 <= it <= 200

// A page has all of the findings for up to `limit` students, so companions are never split up.
data Wanted is http.Query { term: Code? = none, after: Int = 0, limit: StudentCount = 200 }

data Report { items: List<Finding>, next: Int? }
Report is Json { writes_null = true }

data Finding {
  student_id: Int,
  student_name: Text,
  is_lost_to_grades: Bool,
  enrollment: format.Flat<EnrollmentView>,
}

// A student who belongs on the list.
type Case { student: Named, file: File, statuses: List<Status?> }
  claim standing.are_statuses(@file.record, @statuses)

fn audit(registrar: Registrar, edit tx: Tx, wanted: Wanted) -> Report {
  if wanted.term is some(term) { _ = catalog.find_term(edit tx, term) }

  (cases, next) = find_cases(edit tx, registrar, wanted)
  past = history.read(edit tx, registrar, cases.map(case => case.file))
  Report { items: cases.flat_map(case => case.findings(wanted.term, past)), next }
}

// Returns one page's students, and where the next page starts if there is one.
fn find_cases(edit tx: Tx, registrar: Registrar, wanted: Wanted) -> (List<Case>, Int?) {
  var cases = List<Case>(), after = wanted.after
  loop {
    students = students_after(edit tx, registrar, wanted.term, after)
    if students.is_empty() { return (cases, none) }

    var batch = files.read_all(edit tx, access.files_of(registrar, students.map(each => each.id)))
    for student in students {
      file = batch.swap_remove(student.id) else panic("they have an enrollment in this snapshot")
      case = Case { student, statuses: standing.statuses(file.record), file }
      if not case.blocked_in(wanted.term).is_empty() {
        if cases.size == wanted.limit { return (cases, after) }
        cases.push(case)
      }

      after = student.id
    }
  }
}

// The next students who have an unfinished course.
fn students_after(edit tx: Tx, registrar: Registrar, term: Code?, after: Int) -> List<Named> {
  var unfinished = access.enrollments(registrar).where("grade is null and student_id > {after}")
  if term is some(code) { unfinished = unfinished.where("term = {code}") }
  tx.all<Named>("""
    select id, name from {access.names()} account
    where id in (
      select distinct student_id from {unfinished} order by student_id limit {batch_size})
    order by id
    """)
}

// The positions of the blocked enrollments in a term, or in every term.
fn Case.blocked_in(self, term: Code?) -> List<Size> {
  var blocked = List<Size>()
  for at, entry in @file.entries {
    if @statuses[at] == :blocked and (term is none or term == entry.term) { blocked.push(at) }
  }

  blocked
}

fn Case.findings(self, term: Code?, past: History) -> List<Finding> {
  @blocked_in(term).map(at => Finding {
    student_id: @student.id,
    student_name: @student.name,
    is_lost_to_grades: past.is_lost_to_grades(@file, at),
    enrollment: format.Flat(@file.view(@statuses, at)),
  })
}
