// Scenes of a term's list of the enrollments that still need a grade.
import json { Json }
import keys { KeyChecks }
import server/scenarios
import ./campus {
  Faculty, Person, add_person, enroll_in, paged, post_grade, registrar, with_campus,
}

with scenarios, Keys, KeyChecks = campus.test_keys()

test "a student who's left off a sheet is on the term's list, and so is one whose grade is removed" {
  with_campus(staff => {
    [hal, ida, jo, kim] = ["hal", "ida", "jo", "kim"].map(name => add_person(name, :student))
      else panic("there are four")
    for student in [hal, ida, jo, kim] { _ = enroll_in(student, "SUMMER", "CHEM1") }
    _ = enroll_in(jo, "SUMMER", "LAB2")
    _ = registrar().patch("/terms/SUMMER", `{"is_open":false}`)
    _ = post_grade(staff, hal, "SUMMER", "CHEM1", "A")
    _ = campus.withdraw_from(ida, "CHEM1")

    left: List<Text> = [
      `{"id":3,"student_id":6,"student_name":"jo","course":"CHEM1","instructor_id":3}`,
      `{"id":4,"student_id":7,"student_name":"kim","course":"CHEM1","instructor_id":3}`,
      `{"id":5,"student_id":6,"student_name":"jo","course":"LAB2","instructor_id":3}`,
    ]
    expect paged("/terms/SUMMER/ungraded") == left
    expect campus.findings(kim) == ""

    _ = campus.remove_grade(hal, "CHEM1")
    first: Text = `{"id":1,"student_id":4,"student_name":"hal","course":"CHEM1","instructor_id":3}`
    expect paged("/terms/SUMMER/ungraded") == [first] + left
  })
}

type Action = register | drop | grade | remove_grade | withdraw | reinstate | change_instructor

// One of two students, in one of two courses, in one of two terms.
type Seat = Int where 0 <= it < 8
type Actions = List<(Action, Seat)> where it.size <= 16

// What the list should have, going by the students' own lists and the term's offerings.
fn unfinished_in(term: Str, students: [Person]) -> List<Text> {
  offered = registrar().get("/terms/{term}/courses")
  instructors = Map.of_pairs(List.filled_by(offered.int_at("items.size"), i => {
    (offered.text_at("items.{i}.course"), offered.int_at("items.{i}.instructor_id"))
  }))

  var found = List<Ungraded>()
  for at, student in students {
    own = student.client.get("/students/{student.id}/enrollments")
    for i in 0..own.int_at("items.size") {
      if own.text_at("items.{i}.term") != term or own.json_at("items.{i}.grade") != "null" {
        continue
      }

      course = own.text_at("items.{i}.course")
      found.push(Ungraded {
        id: own.int_at("items.{i}.id"),
        student_id: student.id,
        student_name: "s{at}",
        course,
        instructor_id: instructors.get(course) else panic("it's offered"),
      })
    }
  }

  found.sorted_by(each => each.id).map(each => json.encode(each))
}

data Ungraded is Json {
  id: Int,
  student_id: Int,
  student_name: Text,
  course: Text,
  instructor_id: Int,
}

test "every unfinished enrollment is in its term's list once, and no other is" (actions: Actions) {
  set_time_limit(5m)
  with_campus(staff => {
    students = List.filled_by(2, at => add_person("s{at}", :student))
    seats = List.filled_by(8, at => {
      (students[at % 2], ["CHEM1", "CHEM2"][at / 2 % 2], ["FALL", "SPRING"][at / 4])
    })

    var ids = seats.map(((student, course, term)) => enroll_in(student, term, course).int_at("id"))
    var teachers = List.filled(4, staff.instructor)
    for (action, at) in actions {
      (student, course, term) = seats[at]
      path = "/students/{student.id}/enrollments/{ids[at]}"
      reply = match action {
        :register => enroll_in(student, term, course)
        :drop => student.client.delete(path)
        :grade =>
          post_grade(Faculty { ..staff, instructor: teachers[at / 2] }, student, term, course, "F")
        :remove_grade => registrar().delete("{path}/grade")
        :withdraw => registrar().put("{path}/withdrawal", "")
        :reinstate => registrar().delete("{path}/withdrawal")
        :change_instructor => {
          teachers[at / 2] = add_person("sue", :instructor)
          campus.offer(term, course, teachers[at / 2])
        }
      }

      if reply.status() == 201 { ids[at] = reply.int_at("id") }
    }

    for term in ["FALL", "SPRING"] {
      expect paged("/terms/{term}/ungraded") == unfinished_in(term, students)
    }
  })
}

test "only a registrar reads the list, and only of a term that exists" {
  with_campus(staff => {
    ann = campus.add_chemist("ann")
    expect registrar().get("/terms/SUMMER/ungraded").json_at("items") == "[]"
    expect registrar().get("/terms/NOPE/ungraded").status() == 404
    for other in [ann, add_person("ada", :adviser), staff.instructor, staff.science] {
      expect other.client.get("/terms/FALL/ungraded").status() == 403
    }
  })
}
