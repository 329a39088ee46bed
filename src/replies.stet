// Shows a file's enrollments as the routes send them. A status is never stored. It's worked out
// from one snapshot whenever it's shown, so it can't be out of date.
import json { Json }
import ./files { File }
import ./grades { Grade }
import ./standing { Status }

// An enrollment has a status until it has a grade.
pub data EnrollmentReply {
  id: Int,
  term: Text,
  course: Text,
  grade: Grade?,
  status: Status?,
  requirements: List<RequirementReply>,
  falls_with: List<Fallen>,  // The blocked enrollments that it needs, if it lacks nothing else.
}

pub EnrollmentReply is Json { writes_null = true }

pub data RequirementReply { id: Int, name: Text, status: Status, is_waived: Bool }
pub data Fallen { id: Int, term: Text, course: Text }

// The reply is about the entry at `at`, and has that enrollment's own status, and its
// requirements'.
pub spec fn shows(reply: EnrollmentReply, file: File, at: Int) -> Bool {
  if not 0 <= at < file.entries.size { return false }
  (entry, required) = (file.entries[at], file.record.enrollments[at].requirements)
  reply.id == entry.id
    and reply.term == entry.term
    and reply.course == entry.course
    and reply.grade == entry.grade
    and standing.is_status(file.record, at, reply.status)
    and reply.requirements.size == required.size
    and (every i, shown in reply.requirements {
      shown.id == required[i].id
        and shown.name == required[i].name
        and shown.is_waived == standing.is_excused(file.record, required[i])
        and standing.is_requirement_status(file.record, required[i], entry.term_start, shown.status)
    })
    and (reply.falls_with.size == 0 or reply.status == :blocked)
    and every fallen in reply.falls_with { is_blocked_in(fallen, file) }
}

spec fn is_blocked_in(fallen: Fallen, file: File) -> Bool {
  any at, entry in file.entries {
    fallen.id == entry.id
      and fallen.term == entry.term
      and fallen.course == entry.course
      and standing.is_status(file.record, at, :blocked)
  }
}

pub spec fn shows_all(replies: [EnrollmentReply], file: File) -> Bool {
  replies.size == file.entries.size and every at, reply in replies { shows(reply, file, at) }
}

// Returns a reply for each of the entries, in their order.
pub fn for_file(file: File) -> List<EnrollmentReply> {
  claim shows_all(result, file)

  statuses = standing.statuses(file.record)
  List.filled_by(file.entries.size, at => for_entry(file, statuses, at))
}

// Returns the reply for one entry, given the record's `statuses`.
pub fn for_entry(file: File, statuses: [Status?], at: Size) -> EnrollmentReply {
  proved require standing.are_statuses(file.record, statuses)
  claim shows(result, file, at)

  (entry, required) = (file.entries[at], file.record.enrollments[at].requirements)
  met = standing.requirement_statuses(file.record, statuses, at)
  EnrollmentReply {
    id: entry.id,
    term: entry.term,
    course: entry.course,
    grade: entry.grade,
    status: statuses[at],
    requirements: List.filled_by(required.size, i => RequirementReply {
      id: required[i].id,
      name: required[i].name,
      status: met[i],
      is_waived: file.record.is_waived(required[i]),
    }),
    falls_with: standing.falls_with(file.record, statuses, at).map(other_at => {
      other = file.entries[other_at]
      Fallen { id: other.id, term: other.term, course: other.course }
    }),
  }
}
