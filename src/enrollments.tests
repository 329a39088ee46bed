import keys { KeyChecks }
import tasks
import server/scenarios
import ./campus {
  add_person, enroll_in, findings, outcome, registrar, standings, with_campus, with_required_lab,
}
import ./rules { passed }

with scenarios, Keys, KeyChecks = campus.test_keys()

test "an enrollment's status follows the student's other enrollments" {
  with_required_lab(_ => {
    ann = add_person("ann", :student)
    expect standings(ann) == ""
    expect enroll_in(ann, "SPRING", "LAB2").text_at("status") == "blocked"
    expect enroll_in(ann, "SPRING", "CHEM2").text_at("status") == "blocked"

    intro = enroll_in(ann, "FALL", "CHEM1")
    expect standings(ann) == "CHEM1 cleared, CHEM2 provisional, LAB2 provisional"

    dropped = ann.client.delete("/students/{ann.id}/enrollments/{intro.int_at("id")}")
    expect dropped.status() == 204 and standings(ann) == "CHEM2 blocked, LAB2 blocked"
  })
}

test "each requirement has its own status" {
  with_required_lab(_ => {
    ann = add_person("ann", :student)
    _ = enroll_in(ann, "FALL", "CHEM1")
    expect enroll_in(ann, "SPRING", "CHEM2").body
      == `{"id":2,"term":"SPRING","course":"CHEM2","grade":null,"status":"blocked","requirements":[`
        + `{"id":1,"name":"intro","status":"provisional","is_waived":false},`
        + `{"id":4,"name":"lab","status":"blocked","is_waived":false}],"falls_with":[]}`
  })
}

test "only their dates put terms in order" {
  with_required_lab(staff => {
    // These sort the other way by code, and are added latest first. Their dates are far apart, and
    // on either side of the day that the database counts from.
    terms = [("A", "9999-12-31"), ("B", "2000-01-01"), ("C", "1999-12-31")]
    for (term, starts_on) in terms { campus.schedule(staff, term, starts_on, ["CHEM2", "CHEM3"]) }

    ann = add_person("ann", :student)
    for (term, _) in terms { _ = campus.enroll_by_registrar(ann, term, "CHEM3") }
    _ = campus.enroll_by_registrar(ann, "B", "CHEM2")
    _ = campus.post_grade(staff, ann, "B", "CHEM2", "A")
    expect standings(ann) == "CHEM3 blocked, CHEM2 A, CHEM3 blocked, CHEM3 cleared"

    audit = registrar().get("/audit")
    expect List.filled_by(audit.int_at("items.size"), i => audit.text_at("items.{i}.term"))
      == ["C", "B"]
  })
}

test "a change of requirements applies to those who are already enrolled" {
  with_campus(staff => {
    ann = add_person("ann", :student)
    _ = enroll_in(ann, "FALL", "CHEM1")
    _ = campus.require_that(staff.science, "CHEM1", "math", passed("MATH1"))
    expect standings(ann) == "CHEM1 blocked"
    _ = staff.science.client.delete("/courses/CHEM1/requirements/math")
    expect standings(ann) == "CHEM1 cleared"
  })
}

test "an any-of group accepts an earlier pass in place of a companion" {
  with_required_lab(staff => {
    (ann, bo) = (campus.add_chemist("ann"), campus.add_chemist("bo"))
    _ = campus.post_grade(staff, ann, "FALL", "CHEM1", "B")
    _ = campus.post_grade(staff, ann, "SPRING", "CHEM2", "F")
    _ = campus.post_grade(staff, ann, "SPRING", "LAB2", "C")
    expect enroll_in(ann, "SUMMER", "CHEM2").text_at("status") == "blocked"

    either = rules.any_of([rules.together("LAB2"), passed("LAB2", :c)])
    _ = campus.require_that(staff.science, "CHEM2", "lab", either)
    expect standings(ann) == "CHEM1 B, CHEM2 F, LAB2 C, CHEM2 cleared"
    expect standings(bo) == "CHEM1 cleared, CHEM2 provisional, LAB2 provisional"
  })
}

test "only the registrar adds and drops in a term that's closed" {
  with_campus(_ => {
    ann = add_person("ann", :student)
    path = "/students/{ann.id}/enrollments"
    id = enroll_in(ann, "FALL", "CHEM1").int_at("id")
    _ = registrar().patch("/terms/FALL", `{"is_open":false}`)

    expect outcome(enroll_in(ann, "FALL", "MATH1")) == "409 term_closed"
    expect outcome(ann.client.delete("{path}/{id}")) == "409 term_closed"
    expect registrar().post(path, `{"term":"FALL","course":"MATH1"}`).status() == 201
    expect registrar().delete("{path}/{id}").status() == 204
    expect standings(ann) == "MATH1 cleared"
  })
}

test "a refused drop says why, and a closed term comes first for the student alone" {
  with_campus(staff => {
    ann = add_person("ann", :student)
    for course in ["CHEM1", "MATH1"] { _ = enroll_in(ann, "FALL", course) }
    _ = campus.post_grade(staff, ann, "FALL", "CHEM1", "B")
    _ = campus.withdraw_from(ann, "MATH1")
    paths = ["CHEM1", "MATH1"].map(course => campus.enrollment_path(ann, course))
    expect paths.map(path => outcome(ann.client.delete(path))) == ["409 already_graded", "409"]
    expect ann.client.delete(paths[1]).body
      == `{"error":"A course that has its grade can't be dropped."}`

    _ = registrar().patch("/terms/FALL", `{"is_open":false}`)
    for path in paths { expect outcome(ann.client.delete(path)) == "409 term_closed" }
    expect paths.map(path => outcome(registrar().delete(path))) == ["409 already_graded", "409"]
    expect standings(ann) == "CHEM1 B, MATH1 W"
  })
}

test "a registration is refused for a missing offering, then a closed term, then a repeat" {
  with_campus(staff => {
    campus.teach(staff, "ART", ["SPRING"])
    bo = add_person("bo", :student)
    _ = enroll_in(bo, "FALL", "CHEM1")
    _ = registrar().patch("/terms/FALL", `{"is_open":false}`)
    expect outcome(enroll_in(bo, "FALL", "CHEM1")) == "409 term_closed"
    expect outcome(campus.enroll_by_registrar(bo, "FALL", "CHEM1")) == "409 already_enrolled"
    expect enroll_in(bo, "FALL", "ART").status() == 404
  })
}

test "a student can't leave the audit by registering in an old term that nobody closed" {
  with_campus(staff => {
    campus.schedule(staff, "PAST", campus.day(-400), ["CHEM1"])
    ann = campus.add_chemist("ann")
    _ = campus.post_grade(staff, ann, "FALL", "CHEM1", "F")
    expect outcome(enroll_in(ann, "PAST", "CHEM1")) == "409 term_closed"
    expect findings(ann) == "CHEM2 lost, LAB2 lost with CHEM2"

    added = campus.enroll_by_registrar(ann, "PAST", "CHEM1")
    expect added.status() == 201
    expect standings(ann) == "CHEM1 cleared, CHEM1 F, CHEM2 provisional, LAB2 provisional"

    expect ann.client.delete("/students/{ann.id}/enrollments/{added.int_at("id")}").status() == 204
    expect findings(ann) == "CHEM2 lost, LAB2 lost with CHEM2"
  })
}

test "a student registers until 30 days after a term starts, though it's still shown as open" {
  with_campus(staff => {
    for days in [30, 31] {
      campus.schedule(staff, "AGO{days}", campus.day(-days), ["CHEM1"])
    }

    bo = add_person("bo", :student)
    expect outcome(enroll_in(bo, "AGO30", "CHEM1")) == "201"
    expect outcome(enroll_in(bo, "AGO31", "CHEM1")) == "409 term_closed"
    terms = bo.client.get("/terms")
    expect terms.json_at("items.0") == `{"code":"AGO31","starts_on":"2027-01-29","is_open":true}`
    expect terms.json_at("items.1") == `{"code":"AGO30","starts_on":"2027-01-30","is_open":true}`

    _ = registrar().patch("/terms/AGO30", `{"is_open":false}`)
    expect outcome(enroll_in(add_person("cy", :student), "AGO30", "CHEM1")) == "409 term_closed"
  })
}

test "a term's age stops a student's own registration, and never a drop or the registrar" {
  (is_late_in_day, is_open) = (each(false, true), each(false, true))
  with_campus(staff => {
    campus.move_to_edge_of_day(is_late_in_day)
    for at, age in [-2_900_000, -31, -1, 0, 1, 29, 30, 31, 32, 365, 395, 700_000] {
      (term, ann) = ("T{at}", add_person("ann", :student))
      campus.schedule(staff, term, campus.day(-age), ["CHEM1", "MATH1"])
      _ = registrar().patch("/terms/{term}", json.object().put("is_open", is_open).finish())

      is_in_time = is_open and age <= 30
      expect outcome(enroll_in(ann, term, "CHEM1"))
        == if is_in_time { "201" } else { "409 term_closed" }
      expect standings(ann) == if is_in_time { "CHEM1 cleared" } else { "" }

      id = campus.enroll_by_registrar(ann, term, "MATH1").int_at("id")
      expect outcome(ann.client.delete("/students/{ann.id}/enrollments/{id}"))
        == if is_open { "204" } else { "409 term_closed" }
    }
  })
}

test "advisers read a student's file, and only the student and the registrar change it" {
  with_campus(_ => {
    ann = add_person("ann", :student)
    path = "/students/{ann.id}/enrollments"
    id = enroll_in(ann, "FALL", "CHEM1").int_at("id")
    for role in access.Role.all.filter(role => role is not :registrar) {
      other = add_person(role.name, role)
      expect other.client.get(path).status() == if role is :adviser { 200 } else { 403 }
      expect other.client.post(path, `{"term":"FALL","course":"MATH1"}`).status() == 403
      expect other.client.delete("{path}/{id}").status() == 403
    }

    bo = add_person("bo", :student)
    expect bo.client.delete("/students/{bo.id}/enrollments/{id}").status() == 404
    expect registrar().get("/students/1/enrollments").status() == 404
    expect enroll_in(ann, "FALL", "CHEM9").status() == 404
  })
}

test "a student who registers twice at once is enrolled once" {
  with_campus(_ => {
    ann = add_person("ann", :student)
    expect tasks.map_index(2, _ => enroll_in(ann, "FALL", "CHEM1").status()).sorted() == [201, 409]
    expect standings(ann) == "CHEM1 cleared"
  })
}

test "a full quota refuses anyone's new registration, until a grade makes room" {
  with_campus(staff => {
    cy = add_person("cy", :student)
    campus.keep_busy(staff, cy, 40)
    for (course, refusal) in [("X0", "409 already_enrolled"), ("CHEM1", "409 over_quota")] {
      expect outcome(enroll_in(cy, "FALL", course)) == refusal
      expect outcome(campus.enroll_by_registrar(cy, "FALL", course)) == refusal
    }

    expect staff.instructor.client.get("/terms/FALL/courses/CHEM1/grades").json_at("items") == "[]"
    _ = campus.post_grade(staff, cy, "FALL", "X0", "F")
    expect outcome(enroll_in(cy, "FALL", "CHEM1")) == "201"
  })
}

test "registrations at the same time can't take a student past the quota" {
  with_campus(staff => {
    ann = add_person("ann", :student)
    campus.keep_busy(staff, ann, 39)
    statuses = tasks.map_index(2, i => enroll_in(ann, "FALL", "X{39 + i}").status())
    expect statuses.sorted() == [201, 409]
  })
}
