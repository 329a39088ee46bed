// Scenes in which a registrar removes a grade.
import keys { KeyChecks }
import server/scenarios
import ./campus { Faculty, Person, add_person, enroll_in, findings, outcome, post_grade, registrar }
import ./campus { enrollment_path, remove_grade, standings, transcript, with_old_campus }

with scenarios, Keys, KeyChecks = campus.test_keys()

test "removing a mistaken grade puts the course and its lab back on the audit, in a closed term" {
  with_old_campus(staff => {
    di = campus.add_chemist("di")
    path = enrollment_path(di, "CHEM2")
    _ = post_grade(staff, di, "FALL", "CHEM1", "F")
    for grade in ["F", "D"] { _ = post_grade(staff, di, "SPRING", "CHEM2", grade) }
    expect findings(di) == ""

    _ = registrar().patch("/terms/SPRING", `{"is_open":false}`)
    expect remove_grade(di, "CHEM2").status() == 204
    class = staff.instructor.client.get("/terms/SPRING/courses/CHEM2/grades")
    expect class.json_at("items.0.grade") == "null"
    expect transcript(di) == "0 credits, CHEM1 F 0"
    expect findings(di) == "CHEM2 lost, LAB2 lost with CHEM2"

    expect remove_grade(di, "CHEM2").status() == 404
    expect registrar().delete(path).status() == 204
  })
}

test "a drop says that the course has its grade, whether or not that was corrected" {
  with_old_campus(staff => {
    di = campus.add_chemist("di")
    for grade in ["F", "D"] {
      _ = post_grade(staff, di, "SPRING", "CHEM2", grade)
      for client in [di.client, registrar()] {
        expect outcome(client.delete(enrollment_path(di, "CHEM2"))) == "409 already_graded"
      }
    }
  })
}

test "a grade that's given afresh is news to a student who registered after the removed one" {
  with_old_campus(staff => {
    ed = add_person("ed", :student)
    _ = enroll_in(ed, "FALL", "CHEM1")
    _ = post_grade(staff, ed, "FALL", "CHEM1", "F")
    _ = enroll_in(ed, "SPRING", "CHEM2")
    expect findings(ed) == "CHEM2 not lost"
    _ = remove_grade(ed, "CHEM1")
    expect standings(ed) == "CHEM1 cleared, CHEM2 provisional"
    _ = post_grade(staff, ed, "FALL", "CHEM1", "D")
    expect findings(ed) == "CHEM2 lost"
  })
}

test "nothing is lost to a correction once its grade has been removed" {
  with_old_campus(staff => {
    flo = add_person("flo", :student)
    _ = enroll_in(flo, "FALL", "CHEM2")
    _ = enroll_in(flo, "SPRING", "CHEM3")
    for grade in ["B", "F"] { _ = post_grade(staff, flo, "FALL", "CHEM2", grade) }
    expect findings(flo) == "CHEM3 lost"
    _ = remove_grade(flo, "CHEM2")
    expect findings(flo) == "CHEM2 not lost, CHEM3 not lost with CHEM2"
    _ = post_grade(staff, flo, "FALL", "CHEM2", "F")
    expect findings(flo) == "CHEM3 not lost"
  })
}

// Gil has a B in CHEM1, a withdrawal from SEMINAR, and this many unfinished courses. X40 is still
// open to him.
fn add_busy_student(staff: Faculty, unfinished: Int) -> Person {
  gil = add_person("gil", :student)
  for course in ["CHEM1", "SEMINAR"] { _ = enroll_in(gil, "FALL", course) }
  _ = post_grade(staff, gil, "FALL", "CHEM1", "B")
  _ = campus.withdraw_from(gil, "SEMINAR")
  for i in 0..=40 {
    _ = campus.add_course(staff.science, "X{i}")
    _ = campus.offer("FALL", "X{i}", staff.instructor)
    if i < unfinished { _ = enroll_in(gil, "FALL", "X{i}") }
  }

  gil
}

test "a removal needs a registrar, the student's own path, a posted grade and room in the quota" {
  with_old_campus(staff => {
    (gil, bo) = (add_busy_student(staff, unfinished: 40), add_person("bo", :student))
    expect outcome(remove_grade(gil, "CHEM1")) == "409 over_quota"
    expect registrar().delete("/students/{bo.id}/enrollments/1/grade").status() == 404
    for other in [gil, bo, add_person("ada", :adviser), staff.instructor, staff.science] {
      expect other.client.delete("/students/{gil.id}/enrollments/1/grade").status() == 403
    }

    for course in ["SEMINAR", "X0"] { expect remove_grade(gil, course).status() == 404 }
    expect standings(gil).starts_with("CHEM1 B, SEMINAR W, ")

    _ = campus.withdraw_from(gil, "X0")
    expect remove_grade(gil, "CHEM1").status() == 204
  })
}
