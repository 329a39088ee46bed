import keys { KeyChecks }
import server/access_test { Customer }
import server/scenarios
import server/test_db
import server/two_worlds
import ./campus { Faculty, add_person, registrar }
import ./rules

with scenarios, Keys, KeyChecks = campus.test_keys()

fn with_term(scene: fn()) {
  campus.with_server(() => {
    _ = campus.add_term("FALL", "2027-09-01")
    scene()
  })
}

// Each student has a class, a waiver and a transfer of their own.
fn set_up_student(name: Str) -> Customer {
  (student, adviser) = (add_person(name, :student), add_person("adviser", :adviser))
  staff = Faculty {
    science: add_person("science", :department),
    instructor: add_person("instructor", :instructor),
  }

  (first, second) = ("FIRST{student.id}", "SECOND{student.id}")
  for course in [first, second] {
    _ = campus.add_course(staff.science, course)
    _ = campus.offer("FALL", course, staff.instructor)
    _ = campus.enroll_in(student, "FALL", course)
  }

  dropped = student.client.get("/students/{student.id}/enrollments").int_at("items.1.id")
  _ = student.client.delete("/students/{student.id}/enrollments/{dropped}")
  _ = campus.enroll_in(student, "FALL", second)
  _ = campus.withdraw_from(student, second)
  _ = campus.reinstate_in(student, second)

  _ = campus.post_grade(staff, student, "FALL", first, "F")
  _ = campus.remove_grade(student, first)
  _ = campus.post_grade(staff, student, "FALL", first, "B")
  requirement = campus.require_that(staff.science, second, "intro", rules.passed(first))
  _ = campus.waive(adviser, student, requirement.int_at("id"))
  _ = campus.transfer(student, first, "P", institution: "{name}'s college")

  // The test can't make up a term or a cursor, so it copies these.
  _ = campus.add_term("TERM{student.id}", "{2100 + student.id}-01-10")
  for path in ["/terms", "/courses", "/terms/FALL/courses"] {
    next = student.client.get("{path}?limit=1").text_at("next")
    expect student.client.get("{path}?after={next}").status() == 200
  }

  Customer {
    people: [student.client],
    staff: [registrar(), adviser.client, staff.science.client, staff.instructor.client],
    staff_only: [
      "/accounts/*",
      "/audit",
      "POST PUT PATCH DELETE /terms/*",
      "POST PUT PATCH DELETE /courses/*",
      "/terms/:term/courses/:course/grades",
      "/terms/:term/ungraded",
      "/students/:student/enrollments/:id/grade",
      "/students/:student/enrollments/:id/withdrawal",
      "POST /students/:student/transfers",
      "DELETE /students/:student/transfers/:id",
      "POST /students/:student/waivers",
      "DELETE /students/:student/waivers/:id",
    ],
    never_changes: [
      ([student.client], "select * from waiver"),
      ([student.client], "select * from transfer"),
      ([student.client], "select * from requirement"),
      ([student.client], "select * from course"),
      ([student.client], "select * from enrollment where grade is not null"),
    ],
  }
}

// This finds each route by itself, including any that's added later.
test "each route keeps students apart" {
  set_time_limit(5m)
  access_test.run(with_term, set_up_student, read_rows: test_db.rows, [
    // The catalog is the same for everyone. catalog.tests and requirements.tests try its roles.
    :shared("/courses/*"),
    :shared("GET /terms"),
    :shared("/terms/:term"),
    :shared("/terms/:term/courses"),
    :shared("/terms/:term/courses/:course"),
    :shared_input("POST /students/:student/enrollments", "course"),
    :shared_input("POST /students/:student/enrollments", "term"),
  ])
}

// A record can leak through a count, an order or a refusal. So this is played twice, and every
// reply to an outsider has to be the same. Enrollments are numbered in one sequence, so it's no
// secret how many there are, and Ann has two in each world.
test "no outsider can tell a student's courses, grades, statuses, waivers or transfers" {
  set_time_limit(10m)
  two_worlds.run(with_term, worlds => {
    (ann, bo) = (add_person("ann", :student), add_person("bo", :student))
    (adviser, other_instructor) = (add_person("ada", :adviser), add_person("iris", :instructor))
    staff = Faculty {
      science: add_person("science", :department),
      instructor: add_person("ivan", :instructor),
    }

    for course in ["CHEM2", "LAB2", "MATH1"] {
      _ = campus.add_course(staff.science, course)
      _ = campus.offer("FALL", course, staff.instructor)
    }

    lab = campus.require_that(staff.science, "CHEM2", "lab", rules.together("LAB2")).int_at("id")
    for student in [ann, bo] { _ = campus.enroll_in(student, "FALL", "CHEM2") }
    _ = worlds.secretly_either(
      owner: ann.client,
      outsiders: [bo.client, staff.science.client, other_instructor.client],
      () => {
        _ = campus.waive(adviser, ann, lab)
        _ = campus.transfer(ann, "MATH1", "B")
        _ = campus.enroll_in(ann, "FALL", "LAB2")
        campus.post_grade(staff, ann, "FALL", "LAB2", "A")
      },
      () => {
        _ = campus.withdraw_from(ann, "CHEM2")
        _ = campus.enroll_in(ann, "FALL", "MATH1")
        campus.post_grade(staff, ann, "FALL", "MATH1", "F")
      },
    )
  })
}

test "a roll reaches the corrections of just those listed students who are in the class" {
  campus.with_campus(staff => {
    students = List.filled_by(4, _ => campus.add_chemist("ann"))
    _ = campus.enroll_in(add_person("bo", :student), "FALL", "MATH1")
    listed = [students[3].id, students[1].id, students[3].id + 1]
    grader = Grader { id: staff.instructor.id, term: "SPRING", course: "CHEM2" }
    with db.Pool = db.new_pool(), db.Db = test_db.of_scene() {
      var reached = List<Int>()
      for id in 1..=13 {
        db.transaction(tx => {
          corrections = corrected_grades_on(roll_of(edit tx, grader, listed))
          tx.execute("""
            insert into {corrections} (student_id, enrollment_id, grade, posted_at)
            values ({listed[0]}, {id}, 'F', now())
            """)
        }) catch _ {
          continue
        }

        reached.push(id)
      }

      // Each chemist has three enrollments, and the second is in this class.
      expect reached == [5, 11]
    }
  })
}
