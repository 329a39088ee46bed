// The registrar's list of the enrollments that don't stand.
import format
import json { Json }
import server/db { Tx }
import server/http
import server/verbs { Verbs }
import ./access { Named, Registrar }
import ./catalog { Code }
import ./files { EnrollmentView, File }
import ./standing

pub fn add_routes(edit router: http.Router<Text>) {
  // If few are blocked, one page reads the file of every student.
  options = http.Options { time_limit: 10m, cpu: files.cpu_limit }
  router.with(options, group => group.query("GET /audit", audit))
}

// How many students' files are read at a time.
const batch_size = 100

type StudentCount = Int where 1 <= it <= 200

// A page has all of the findings for up to `limit` students, so companions are never split up.
data Wanted is http.Query { term: Code? = none, after: Int = 0, limit: StudentCount = 200 }

data Report { items: List<Finding>, next: Int? }
Report is Json { writes_null = true }

data Finding {
  student_id: Int,
  student_name: Text,
  is_lost_to_grades: Bool,
  enrollment: format.Flat<EnrollmentView>,
}

fn audit(registrar: Registrar, edit tx: Tx, wanted: Wanted) -> Report {
  if wanted.term is some(term) { _ = catalog.find_term(edit tx, term) }

  var items = List<Finding>(), listed = 0, after = wanted.after
  loop {
    students = students_after(edit tx, registrar, wanted.term, after)
    if students.is_empty() { return Report { items, next: none } }

    batch = files.read_all(edit tx, access.files_of(registrar, students.map(each => each.id)))
    for student in students {
      file = batch.get(student.id) else panic("they have an enrollment in this snapshot")
      found = findings(student, file, wanted.term)
      if not found.is_empty() {
        if listed == wanted.limit { return Report { items, next: after } }
        listed += 1
        items.append(found)
      }

      after = student.id
    }
  }
}

// The next students who have an unfinished course.
fn students_after(edit tx: Tx, registrar: Registrar, term: Code?, after: Int) -> List<Named> {
  var unfinished = access.enrollments(registrar).where("grade is null and student_id > {after}")
  if term is some(code) { unfinished = unfinished.where("term = {code}") }
  tx.all<Named>("""
    select id, name from {access.names()} account
    where id in (
      select distinct student_id from {unfinished} order by student_id limit {batch_size})
    order by id
    """)
}

fn findings(student: Named, file: File, term: Code?) -> List<Finding> {
  var found = List<Finding>()
  statuses = standing.statuses(file.record)
  for at, entry in file.entries {
    if statuses[at] != :blocked or (term is some(code) and entry.term != code) { continue }
    found.push(Finding {
      student_id: student.id,
      student_name: student.name,
      is_lost_to_grades: is_lost_to_grades(file, at),
      enrollment: format.Flat(file.view(statuses, at)),
    })
  }

  found
}

// Whether a blocked enrollment would stand, had the grades posted since it was made been better.
// That tells a student who has stopped qualifying from one who never did.
fn is_lost_to_grades(file: File, at: Size) -> Bool {
  registered_at = file.entries[at].registered_at
  if not file.entries.any(other => other.is_graded_since(registered_at)) { return false }

  var hoped_for = copy file.record
  for other_at, other in file.entries {
    if other.is_graded_since(registered_at) { hoped_for.enrollments[other_at].grade = :a_plus }
  }

  standing.statuses(hoped_for)[at] != :blocked
}
