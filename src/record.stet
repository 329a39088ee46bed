// One student's academic record, as a plain value. It has all that the rules look at.
import sql { Row }
import ./catalog { Credits }
import ./grades { Grade, PassingGrade }
import ./rules { Requirement }

pub data Record {
  student_id: Int,
  enrollments: List<Enrollment> = [],
  transfers: List<Transfer> = [],
  credits: Map<Text, Credits> = Map(),  // What each of their courses is worth, by its code.
  waivers: List<Waiver> = [],
}

// A date, as a number that's larger for a later one. No two terms start on the same day, so the
// rules know a term by its start.
pub type Day = Int

pub data Enrollment {
  course: Text,
  term_start: Day,
  grade: Grade?,  // The course is unfinished until it has one. It's W while withdrawn.
  requirements: List<Requirement> = [],
}

// A course that was passed elsewhere. Like an enrollment, it's worth what the record's `credits`
// say.
pub data Transfer {
  course: Text,
  finished: Day,  // It counts in each term that starts later.
  grade: PassingGrade,
}

pub data Waiver is Row { student_id: Int, requirement_id: Int }

pub fn Record.is_waived(self, requirement: Requirement) -> Bool {
  @waivers.has(Waiver { student_id: @student_id, requirement_id: requirement.id })
}
