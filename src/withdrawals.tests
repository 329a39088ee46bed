import keys { KeyChecks }
import tasks
import server/scenarios
import ./campus {
  add_chemist, add_person, enroll_in, findings, outcome, post_grade, registrar, reinstate_in,
  standings, with_campus, withdraw_from,
}

with scenarios, Keys, KeyChecks = campus.test_keys()

const class_path: Str = "/terms/FALL/courses/CHEM1/grades"

test "a withdrawal takes away a companion's clearance until it's deleted, even in a closed term" {
  with_campus(staff => {
    bo = add_chemist("bo")
    _ = post_grade(staff, bo, "FALL", "CHEM1", "B")
    _ = registrar().patch("/terms/SPRING", `{"is_open":false}`)
    for _ in 0..2 { expect withdraw_from(bo, "CHEM2").status() == 204 }

    expect bo.client.get("/students/{bo.id}/enrollments").json_at("items.1")
      == `{"id":2,"term":"SPRING","course":"CHEM2","grade":"W","status":null,`
        + `"requirements":[],"falls_with":[]}`
    expect findings(bo) == "LAB2 not lost"

    expect reinstate_in(bo, "CHEM2").status() == 204
    expect standings(bo) == "CHEM1 B, CHEM2 cleared, LAB2 cleared"

    _ = post_grade(staff, bo, "SPRING", "CHEM2", "NP")
    expect outcome(withdraw_from(bo, "CHEM2")) == "409 already_graded"
    expect reinstate_in(bo, "CHEM2").status() == 404
    expect standings(bo) == "CHEM1 B, CHEM2 NP, LAB2 cleared"
  })
}

test "a withdrawn enrollment can't be graded, dropped or registered for again" {
  with_campus(staff => {
    (cy, di) = (add_person("cy", :student), add_person("di", :student))
    for student in [cy, di] { _ = enroll_in(student, "FALL", "CHEM1") }
    expect enroll_in(cy, "SPRING", "CHEM2").text_at("status") == "provisional"
    _ = withdraw_from(cy, "CHEM1")
    expect findings(cy) == "CHEM2 not lost"

    for (sheet, field) in [
      (`[{"student_id":5,"grade":"A"},{"student_id":4,"grade":"B"}]`, "grades[1].student_id"),
      (`[{"student_id":5,"grade":"W"}]`, "grades[0].grade"),
    ] {
      expect outcome(staff.instructor.client.post(class_path, "\{\"grades\":{sheet}}"))
        == "400 {field}"
    }

    expect staff.instructor.client.get(class_path).json_at("items")
      == `[{"student_id":4,"name":"cy","grade":"W"},{"student_id":5,"name":"di","grade":null}]`
    for client in [cy.client, registrar()] {
      expect client.delete("/students/{cy.id}/enrollments/1").status() == 409
    }

    expect enroll_in(cy, "FALL", "CHEM1").status() == 409
    expect campus.transcript(cy) == "0 credits, CHEM1 W 0"
    expect enroll_in(cy, "SPRING", "CHEM1").status() == 201
  })
}

test "the audit takes back grades, and never a withdrawal" {
  with_campus(staff => {
    ann = add_chemist("ann")
    _ = withdraw_from(ann, "CHEM2")
    _ = post_grade(staff, ann, "FALL", "CHEM1", "F")
    expect findings(ann) == "LAB2 not lost"

    // CHEM2 was made before the grade, though it's been reinstated since.
    _ = reinstate_in(ann, "CHEM2")
    expect findings(ann) == "CHEM2 lost, LAB2 lost with CHEM2"
  })
}

test "a withdrawal makes room in the quota, and deleting it needs room" {
  with_campus(staff => {
    ida = add_person("ida", :student)
    campus.keep_busy(staff, ida, 40)
    _ = withdraw_from(ida, "X0")
    expect enroll_in(ida, "FALL", "X40").status() == 201
    expect outcome(reinstate_in(ida, "X0")) == "409 over_quota"
    expect standings(ida).starts_with("X0 W, ")
    expect reinstate_in(ida, "X1").status() == 404

    _ = withdraw_from(ida, "X1")
    expect reinstate_in(ida, "X0").status() == 204
  })
}

test "a registration and a reinstatement at the same time can't both have the last place" {
  with_campus(staff => {
    ida = add_person("ida", :student)
    campus.keep_busy(staff, ida, 40)
    _ = withdraw_from(ida, "X0")
    statuses = simulate(only: [], () => tasks.map_index(2, i => {
      if i == 0 { return enroll_in(ida, "FALL", "X40").status() }
      registrar().delete("/students/{ida.id}/enrollments/1/withdrawal").status()
    }))

    expect statuses == [201, 409] or statuses == [409, 204]
  })
}

test "when a withdrawal races a grade or a drop, only one of them is accepted" {
  is_graded = each(true, false)

  // A sheet takes more statements, so it only wins if the withdrawal starts late.
  delay = each(0s, 1ms, 1s)
  with_campus(staff => {
    ann = add_person("ann", :student)
    path = "/students/{ann.id}/enrollments/{enroll_in(ann, "FALL", "CHEM1").int_at("id")}"
    statuses = simulate(only: [], () => tasks.map_index(2, i => {
      if i == 0 {
        _ = tasks.sleep(delay)
        return registrar().put("{path}/withdrawal", "").status()
      }

      if is_graded { return post_grade(staff, ann, "FALL", "CHEM1", "A").status() }
      ann.client.delete(path).status()
    }))

    if statuses[0] == 204 {
      expect statuses[1] == (if is_graded { 400 } else { 409 }) and standings(ann) == "CHEM1 W"
    } else if is_graded {
      expect statuses == [409, 204] and standings(ann) == "CHEM1 A"
    } else {
      expect statuses == [404, 204] and standings(ann) == ""
    }
  })
}

test "the database refuses to turn a withdrawal into a grade, or a grade into one" {
  with_campus(staff => {
    ann = add_chemist("ann")
    _ = post_grade(staff, ann, "FALL", "CHEM1", "B")
    _ = withdraw_from(ann, "CHEM2")
    expect campus.run_sql(
      "update enrollment set grade = 'A', graded_at = now(), graded_by = 3 where course = 'CHEM2'"
    ) fails _
    expect campus.run_sql(
      "update enrollment set grade = 'W', graded_at = null, graded_by = null where course = 'CHEM1'"
    ) fails _

    // Every grade but W still says who posted it, and when.
    expect campus.run_sql("update enrollment set grade = 'A' where course = 'LAB2'") fails _
    expect campus.run_sql(
      "update enrollment set grade = 'W', graded_at = now(), graded_by = 3 where course = 'LAB2'"
    ) fails _
    expect standings(ann) == "CHEM1 B, CHEM2 W, LAB2 blocked"
  })
}

test "the database refuses to delete an enrollment that's graded or withdrawn" {
  with_campus(staff => {
    ann = add_chemist("ann")
    _ = post_grade(staff, ann, "FALL", "CHEM1", "B")
    _ = withdraw_from(ann, "CHEM2")
    expect campus.run_sql("delete from enrollment where course = 'CHEM1'") fails _
    expect campus.run_sql("delete from enrollment where course = 'CHEM2'") fails _
    campus.run_sql("delete from enrollment where course = 'LAB2'")
    expect standings(ann) == "CHEM1 B, CHEM2 W"
  })
}

test "only a registrar withdraws or reinstates, and only under the student's own path" {
  with_campus(_ => {
    (ann, bo) = (add_chemist("ann"), add_chemist("bo"))
    _ = withdraw_from(ann, "LAB2")
    roles = access.Role.all.filter(role => role is not :registrar)
    for other in roles.map(role => add_person(role.name, role)) + [ann] {
      expect other.client.put("/students/{ann.id}/enrollments/1/withdrawal", "").status() == 403
      expect other.client.delete("/students/{ann.id}/enrollments/3/withdrawal").status() == 403
    }

    expect registrar().put("/students/{bo.id}/enrollments/1/withdrawal", "").status() == 404
    expect registrar().delete("/students/{bo.id}/enrollments/3/withdrawal").status() == 404
    expect standings(ann) == "CHEM1 cleared, CHEM2 provisional, LAB2 W"
    expect standings(bo) == "CHEM1 cleared, CHEM2 provisional, LAB2 provisional"
  })
}
