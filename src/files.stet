// Reads students' files from the database. A file is a student's Record, which the rules look at,
// along with the rows that it was made from.
import sql { Row }
import server/db { Tx }
import ./access { Cabinet, Reader }
import ./catalog { Credits }
import ./grades { Grade, PassingGrade }
import ./history { Stamps }
import ./record { Day, Enrollment, Record, Transfer, Waiver }
import ./requirements
import ./rules { Requirement }

// For a route that works out statuses or a transcript. A real file takes well under a millisecond,
// but one with the largest rules, or thousands of transfers, comes near the default limit.
pub const cpu_limit = 5s

// A Day is the number of days since this one.
const day_zero: Sql = "date '2000-01-01'"

pub type File {
  pub readonly record: Record,
  pub readonly entries: List<Entry> = [],
  transfer_rows: ProofOnly<List<TransferRow>> = proof_only([]),
}
  // `entries` and the record's enrollments go together, item by item.
  claim @entries.size == @record.enrollments.size
  claim every at, entry in @entries {
    entry.student_id == @record.student_id
      and entry.course == @record.enrollments[at].course
      and entry.term_start == @record.enrollments[at].term_start
      and entry.grade == @record.enrollments[at].grade
  }
  // So do `transfer_rows` and its transfers.
  claim @transfer_rows.size == @record.transfers.size
  claim every at, row in @transfer_rows {
    row.course == @record.transfers[at].course
      and row.finished == @record.transfers[at].finished
      and row.grade == @record.transfers[at].grade
  }
  // The record says what each of their courses is worth, as the catalog did.
  claim every entry in @entries { @record.credits.has(entry.course) }
  claim every transfer in @record.transfers { @record.credits.has(transfer.course) }
  claim every course, credits in @record.credits {
    (any entry in @entries { entry.course == course and entry.credits == credits })
      or any row in @transfer_rows { row.course == course and row.credits == credits }
  }

// An enrollment as it's read, with its term's start and the catalog's credits for its course.
pub data Entry is Row {
  id: Int,
  student_id: Int,
  term: Text,
  term_start: Day,
  course: Text,
  credits: Credits,
  grade: Grade?,
  stamps: Stamps,
}

// A transfer as it's read, with the catalog's credits for its course.
data TransferRow is Row {
  student_id: Int,
  course: Text,
  credits: Credits,
  finished: Day,
  grade: PassingGrade,
}

// Returns the file of each student in the cabinet who has any enrollment or transfer.
pub fn read_all(edit tx: Tx, cabinet: Cabinet) -> Map<Int, File> {
  claim if succeeds {
    every id, file in result { file.record.student_id == id }
  }

  entries = tx.all<Entry>("""
    select enrollment.id, student_id, term, term.starts_on - {day_zero} as term_start,
      course, credits, grade, {history.stamp_columns}
    from {cabinet.enrollments}
    join term on term.code = enrollment.term
    join course on course.code = enrollment.course
    order by student_id, term.starts_on, enrollment.course
    """)

  transfers = tx.all<TransferRow>("""
    select student_id, course, credits, finished_on - {day_zero} as finished, grade
    from {cabinet.transfers} join course on course.code = transfer.course
    order by finished_on, transfer.course
    """)

  unfinished = Set.of(entries.filter(entry => entry.grade is none).map(entry => entry.course))
  required = requirements.of_courses(edit tx, unfinished.keys())
  waivers = tx.all<Waiver>("select student_id, requirement_id from {cabinet.waivers}")
  assemble(entries, transfers, required, waivers)
}

// Puts each row in its student's file.
fn assemble(
  take entries: List<Entry>,
  transfers: [TransferRow],
  required: Map<Text, List<Requirement>>,
  waivers: [Waiver],
) -> Map<Int, File> {
  claim are_filed(result, old entries, transfers, required, waivers)

  var files = Map<Int, File>()
  for at, entry in take entries {
    invariant are_filed(files, (old entries)[..at], [], required, waivers)

    id = entry.student_id
    files.get_or_insert_by(id, () => new_file(id, waivers)).add(entry, required)
  }

  for at, transfer in transfers {
    invariant are_filed(files, old entries, transfers[..at], required, waivers)

    id = transfer.student_id
    files.get_or_insert_by(id, () => new_file(id, waivers)).add_transfer(transfer)
  }

  files
}

// Each file has all of its student's rows, and nobody else's.
spec fn are_filed(
  files: Map<Int, File>,
  entries: [Entry],
  transfers: [TransferRow],
  required: Map<Text, List<Requirement>>,
  waivers: [Waiver],
) -> Bool {
  (every entry in entries { files.has(entry.student_id) })
    and (every transfer in transfers { files.has(transfer.student_id) })
    and every id, file in files {
      file.record.student_id == id
        and file.entries == entries.filter(entry => entry.student_id == id)
        and file.transfer_rows == transfers.filter(transfer => transfer.student_id == id)
        and file.record.waivers == waivers.filter(waiver => waiver.student_id == id)
        and has_requirements(file.record, required)
    }
}

// Each unfinished enrollment has all of its course's requirements.
spec fn has_requirements(record: Record, required: Map<Text, List<Requirement>>) -> Bool {
  every enrollment in record.enrollments {
    if enrollment.grade is none and required.get(enrollment.course) is some(needed) {
      identical(enrollment.requirements, needed)
    } else {
      enrollment.requirements.size == 0
    }
  }
}

fn new_file(id: Int, waivers: [Waiver]) -> File {
  File {
    record: Record { student_id: id, waivers: waivers.filter(waiver => waiver.student_id == id) },
  }
}

fn File.add(edit self, take entry: Entry, required: Map<Text, List<Requirement>>) {
  proved require entry.student_id == @record.student_id
  claim @entries == old @entries + [old entry]
  claim @record.student_id == old @record.student_id and @record.waivers == old @record.waivers
  claim @transfer_rows == old @transfer_rows
  claim if has_requirements(old @record, required) { has_requirements(@record, required) }

  @record.credits[entry.course] = entry.credits
  @record.enrollments.push(Enrollment {
    course: entry.course,
    term_start: entry.term_start,
    grade: entry.grade,
    requirements: if entry.grade is none { required.get(entry.course) else [] } else { [] },
  })

  @entries.push(entry)
}

fn File.add_transfer(edit self, row: TransferRow) {
  @record.credits[row.course] = row.credits
  @record.transfers.push(Transfer { course: row.course, finished: row.finished, grade: row.grade })
  @transfer_rows = proof_only(@transfer_rows + [row])
}

pub fn read_one(edit tx: Tx, reader: Reader) -> File {
  claim if succeeds { result.record.student_id == reader.student_id }
  claim if succeeds {
    any read_all(_, _) returned found {
      if found.get(reader.student_id) is some(file) {
        identical(result, file)
      } else {
        result.entries.size == 0 and result.record.transfers.size == 0
      }
    }
  }

  var files = read_all(edit tx, access.file_of(reader))
  files.swap_remove(reader.student_id)
    else File { record: Record { student_id: reader.student_id } }
}
