// One student's academic record, as a plain value. It has all that the rules look at.
import sql { Row }
import ./catalog { Credits }
import ./grades { Grade }
import ./rules { Requirement }

pub data Record {
  student_id: Int,
  enrollments: List<Enrollment> = [],
  credits: Map<Text, Credits> = Map(),  // What each of their courses is worth, by its code.
  waivers: List<Waiver> = [],
}

pub data Enrollment {
  course: Text,
  term: Int,      // A later term has a larger number.
  grade: Grade?,  // The course is unfinished until it has one. It's W while withdrawn.
  requirements: List<Requirement> = [],
}

pub data Waiver is Row { student_id: Int, requirement_id: Int }

pub fn Record.is_waived(self, requirement: Requirement) -> Bool {
  @waivers.has(Waiver { student_id: @student_id, requirement_id: requirement.id })
}
