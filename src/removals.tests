// Scenes in which a registrar removes a grade.
import keys { KeyChecks }
import tasks
import server/scenarios { move_clock }
import ./campus {
  Faculty, add_person, enroll_in, enrollment_path, findings, outcome, post_grade, registrar,
  remove_grade, standings, transcript, with_campus,
}

with scenarios, Keys, KeyChecks = campus.test_keys()

test "removing a mistaken grade puts the course and its lab back on the audit, in a closed term" {
  with_campus(staff => {
    di = campus.add_chemist("di")
    path = enrollment_path(di, "CHEM2")
    _ = post_grade(staff, di, "FALL", "CHEM1", "F")
    for grade in ["F", "D"] { _ = post_grade(staff, di, "SPRING", "CHEM2", grade) }
    expect findings(di) == ""

    _ = registrar().patch("/terms/SPRING", `{"is_open":false}`)
    expect remove_grade(di, "CHEM2").status() == 204
    class = staff.instructor.client.get("/terms/SPRING/courses/CHEM2/grades")
    expect class.json_at("items.0.grade") == "null"
    expect transcript(di) == "0 credits, CHEM1 F 0"
    expect findings(di) == "CHEM2 lost, LAB2 lost with CHEM2"

    expect remove_grade(di, "CHEM2").status() == 404
    expect registrar().delete(path).status() == 204
  })
}

test "a grade that's given afresh is news to a student who registered after the removed one" {
  with_campus(staff => {
    ed = add_person("ed", :student)
    _ = enroll_in(ed, "FALL", "CHEM1")
    _ = post_grade(staff, ed, "FALL", "CHEM1", "F")
    _ = enroll_in(ed, "SPRING", "CHEM2")
    expect findings(ed) == "CHEM2 not lost"
    _ = remove_grade(ed, "CHEM1")
    expect standings(ed) == "CHEM1 cleared, CHEM2 provisional"
    _ = post_grade(staff, ed, "FALL", "CHEM1", "D")
    expect findings(ed) == "CHEM2 lost"
  })
}

test "a removal forgets only its own course's corrections, and an empty sheet changes nothing" {
  with_campus(staff => {
    ed = add_person("ed", :student)
    for course in ["CHEM1", "MATH1"] { _ = enroll_in(ed, "FALL", course) }
    _ = post_grade(staff, ed, "FALL", "CHEM1", "B")
    _ = enroll_in(ed, "SPRING", "CHEM2")
    _ = post_grade(staff, ed, "FALL", "CHEM1", "D")
    for grade in ["A", "B"] { _ = post_grade(staff, ed, "FALL", "MATH1", grade) }
    expect remove_grade(ed, "MATH1").status() == 204

    empty = staff.instructor.client.post("/terms/FALL/courses/CHEM1/grades", `{"grades":[]}`)
    expect empty.status() == 204
    expect standings(ed) == "CHEM1 D, MATH1 cleared, CHEM2 blocked" and findings(ed) == "CHEM2 lost"
  })
}

test "nothing is lost to a correction once its grade has been removed" {
  with_campus(staff => {
    flo = add_person("flo", :student)
    _ = enroll_in(flo, "FALL", "CHEM2")
    _ = enroll_in(flo, "SPRING", "CHEM3")
    for grade in ["B", "F"] { _ = post_grade(staff, flo, "FALL", "CHEM2", grade) }
    expect findings(flo) == "CHEM3 lost"
    _ = remove_grade(flo, "CHEM2")
    expect findings(flo) == "CHEM2 not lost, CHEM3 not lost with CHEM2"
    _ = post_grade(staff, flo, "FALL", "CHEM2", "F")
    expect findings(flo) == "CHEM3 not lost"
  })
}

// Takes a student through a history of FALL's CHEM2, in which "-" removes the grade, and returns
// all that can then be seen of them. They register for CHEM3 before the step at `registers_at`.
fn lived_through(
  staff: Faculty,
  steps: [Str],
  registers_at: Int,
  has_intro: Bool,
  drift: Duration,
) -> List<Text> {
  student = add_person("ann", :student)
  if has_intro { _ = campus.transfer(student, "CHEM1", "B") }
  for course in ["CHEM2", "LAB2"] { _ = enroll_in(student, "FALL", course) }
  for at, step in steps {
    if at == registers_at { _ = enroll_in(student, "SPRING", "CHEM3") }
    move_clock(drift)
    match step {
      "" => {}
      "-" => expect remove_grade(student, "CHEM2").status() == 204
      else => expect post_grade(staff, student, "FALL", "CHEM2", step).status() == 204
    }
  }

  var seen: List<Text> = [standings(student), findings(student), transcript(student)]
  seen.push(outcome(campus.withdraw_from(student, "CHEM2")))
  _ = campus.reinstate_in(student, "CHEM2")
  for course in ["CHEM2", "LAB2", "CHEM3"] {
    seen.push(outcome(student.client.delete(enrollment_path(student, course))))
  }

  seen
}

// The clock may go back, as it seems to when a slow sheet is saved after a quick removal.
test "whatever the clock says, a removed grade leaves a student as if it had never been posted" {
  set_time_limit(5m)
  (has_intro, drift) = (each(false, true), each(-1m, 0s, 1m))
  with_campus(staff => {
    for history in ["F -", "B F -", "F - D", "B F - F", "F - B D", "B - F - D"] {
      steps = history.words().list()
      kept_from = (steps.find_last_where(step => step == "-") else panic("each has one")) + 1
      unmistaken = List.filled(kept_from, ""[..]) + steps[kept_from..]
      for registers_at in 0..steps.size {
        expect lived_through(staff, steps, registers_at, has_intro, drift)
          == lived_through(staff, unmistaken, registers_at, has_intro, drift)
      }
    }
  })
}

test "when a removal races a correction, one comes wholly before the other" {
  // A sheet takes more statements, so it only comes first if the removal starts late.
  delay = each(0s, 1ms, 1s)
  with_campus(staff => {
    flo = add_person("flo", :student)
    _ = enroll_in(flo, "FALL", "CHEM2")
    _ = enroll_in(flo, "SPRING", "CHEM3")
    _ = post_grade(staff, flo, "FALL", "CHEM2", "B")
    statuses = simulate(only: [], () => tasks.map_index(2, i => {
      if i == 0 { return post_grade(staff, flo, "FALL", "CHEM2", "F").status() }
      _ = tasks.sleep(delay)
      registrar().delete("/students/{flo.id}/enrollments/1/grade").status()
    }))

    // Either way, the B is gone.
    expect statuses == [204, 204]
    if standings(flo) == "CHEM2 F, CHEM3 blocked" {
      expect findings(flo) == "CHEM3 not lost"
    } else {
      expect findings(flo) == "CHEM2 not lost, CHEM3 not lost with CHEM2"
      expect registrar().delete("/students/{flo.id}/enrollments/1").status() == 204
    }
  })
}

test "a removal needs a registrar, the student's own path, a posted grade and room in the quota" {
  with_campus(staff => {
    (gil, bo) = (add_person("gil", :student), add_person("bo", :student))
    for course in ["CHEM1", "MATH1"] { _ = enroll_in(gil, "FALL", course) }
    _ = post_grade(staff, gil, "FALL", "CHEM1", "B")
    _ = campus.withdraw_from(gil, "MATH1")
    campus.keep_busy(staff, gil, 40)

    expect outcome(remove_grade(gil, "CHEM1")) == "409 over_quota"
    expect registrar().delete("/students/{bo.id}/enrollments/1/grade").status() == 404
    for other in [gil, bo, add_person("ada", :adviser), staff.instructor, staff.science] {
      expect other.client.delete("/students/{gil.id}/enrollments/1/grade").status() == 403
    }

    for course in ["MATH1", "X0"] { expect remove_grade(gil, course).status() == 404 }
    expect standings(gil).starts_with("CHEM1 B, MATH1 W, ")

    _ = campus.withdraw_from(gil, "X0")
    expect remove_grade(gil, "CHEM1").status() == 204
  })
}

test "a registration and a removal at the same time can't both have the last place" {
  with_campus(staff => {
    gil = add_person("gil", :student)
    for course in ["CHEM1", "MATH1"] { _ = enroll_in(gil, "FALL", course) }
    _ = post_grade(staff, gil, "FALL", "CHEM1", "B")
    _ = campus.withdraw_from(gil, "MATH1")
    campus.keep_busy(staff, gil, 39)
    statuses = simulate(only: [], () => tasks.map_index(2, i => {
      if i == 0 { return enroll_in(gil, "FALL", "X40").status() }
      registrar().delete("/students/{gil.id}/enrollments/1/grade").status()
    }))

    expect statuses == [201, 409] or statuses == [409, 204]
  })
}
