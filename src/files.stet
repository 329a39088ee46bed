// Reads students' files from the database, and shows their enrollments. A status is never stored.
// It's worked out from one snapshot whenever it's shown, so it can't be out of date.
import json { Json }
import sql { Row }
import server/db { Tx }
import ./access { Cabinet, Reader }
import ./catalog { Credits }
import ./grades { Grade }
import ./record { Enrollment, Record, Waiver }
import ./requirements
import ./standing { Status }

// For a route that works out statuses. A real file takes well under a millisecond, but the largest
// that the quotas allow comes near the default limit.
pub const cpu_limit = 5s

// `entries` and the record's enrollments go together, item by item.
pub data File { record: Record, entries: List<Entry> = [] }

// What's stored about an enrollment.
pub data Entry is Row {
  id: Int,
  student_id: Int,
  term: Text,
  term_order: Int,
  course: Text,
  credits: Credits,
  grade: Grade?,
  graded_at: Moment?,
  grades_seen_until: Moment,  // Any later grade was posted after this enrollment was made.
}

pub fn Entry.is_graded_since(self, moment: Moment) -> Bool {
  @graded_at is some(graded_at) and graded_at > moment
}

// Returns the file of each student in the cabinet who has any enrollment, in order of their ids.
pub fn read_all(edit tx: Tx, cabinet: Cabinet) -> Map<Int, File> {
  entries = tx.all<Entry>("""
    select enrollment.id, student_id, term, term.starts_on - date '2000-01-01' as term_order,
      course, credits, grade, graded_at,
      coalesce(grades_seen_until, registered_at) as grades_seen_until
    from {cabinet.enrollments}
    join term on term.code = enrollment.term
    join course on course.code = enrollment.course
    order by student_id, term.starts_on, enrollment.course
    """)

  unfinished = Set.of(entries.filter(entry => entry.grade is none).map(entry => entry.course))
  required = requirements.of_courses(edit tx, unfinished.keys())

  var files = Map<Int, File>()
  for entry in take entries {
    edit file = files.get_or_insert(entry.student_id, empty_file(entry.student_id))
    file.record.credits[entry.course] = entry.credits
    file.record.enrollments.push(Enrollment {
      course: entry.course,
      term: entry.term_order,
      grade: entry.grade,
      requirements: if entry.grade is none { required.get(entry.course) else [] } else { [] },
    })

    file.entries.push(entry)
  }

  for waiver in tx.all<Waiver>("select student_id, requirement_id from {cabinet.waivers}") {
    if edit files.get(waiver.student_id) is some(file) { file.record.waivers.push(waiver) }
  }

  files
}

pub fn read_one(edit tx: Tx, reader: Reader) -> File {
  var files = read_all(edit tx, access.file_of(reader))
  files.swap_remove(reader.student_id) else empty_file(reader.student_id)
}

fn empty_file(student_id: Int) -> File { File { record: Record { student_id } } }

// An enrollment has a status until it has a grade.
pub data EnrollmentView {
  id: Int,
  term: Text,
  course: Text,
  grade: Grade?,
  status: Status?,
  requirements: List<RequirementView>,
  falls_with: List<Fallen>,  // The blocked enrollments that it needs, if it lacks nothing else.
}

pub EnrollmentView is Json { writes_null = true }

pub data RequirementView { id: Int, name: Text, status: Status, is_waived: Bool }
pub data Fallen { id: Int, term: Text, course: Text }

// Returns a view of each of the entries, in their order.
pub fn File.views(self) -> List<EnrollmentView> {
  statuses = standing.statuses(@record)
  List.filled_by(@entries.size, at => @view(statuses, at))
}

// Returns a view of one entry, given the record's `statuses`.
pub fn File.view(self, statuses: [Status?], at: Size) -> EnrollmentView {
  proved require standing.are_statuses(@record, statuses)

  (entry, required) = (@entries[at], @record.enrollments[at].requirements)
  met = standing.requirement_statuses(@record, statuses, at)
  EnrollmentView {
    id: entry.id,
    term: entry.term,
    course: entry.course,
    grade: entry.grade,
    status: statuses[at],
    requirements: List.filled_by(required.size, i => RequirementView {
      id: required[i].id,
      name: required[i].name,
      status: met[i],
      is_waived: @record.is_waived(required[i]),
    }),
    falls_with: standing.falls_with(@record, statuses, at).map(other_at => {
      other = @entries[other_at]
      Fallen { id: other.id, term: other.term, course: other.course }
    }),
  }
}
