import keys { KeyChecks }
import server/scenarios
import ./campus {
  add_chemist, add_person, enroll_in, outcome, post_grade, standings, waive, with_campus,
  with_required_lab,
}
import ./rules { passed }

with scenarios, Keys, KeyChecks = campus.test_keys()

test "a waiver covers only its student, until it's revoked" {
  with_required_lab(staff => {
    (adviser, ann, bo) = (add_person("ada", :adviser), add_chemist("ann"), add_chemist("bo"))
    for student in [ann, bo] { _ = post_grade(staff, student, "FALL", "CHEM1", "D") }

    id = waive(adviser, ann, campus.intro_id).int_at("id")
    expect outcome(waive(adviser, ann, campus.intro_id)) == "409 already_waived"
    expect standings(ann) == "CHEM1 D, CHEM2 cleared, LAB2 cleared"
    expect standings(bo) == "CHEM1 D, CHEM2 blocked, LAB2 blocked"

    expect adviser.client.delete("/students/{bo.id}/waivers/{id}").status() == 404
    expect adviser.client.delete("/students/{ann.id}/waivers/{id}").status() == 204
    expect standings(ann) == "CHEM1 D, CHEM2 blocked, LAB2 blocked"
  })
}

test "a waiver covers a retake, until any adviser revokes it" {
  with_campus(staff => {
    flo = add_person("flo", :student)
    path = "/students/{flo.id}/waivers"
    _ = enroll_in(flo, "FALL", "CHEM2")
    id = waive(add_person("ada", :adviser), flo, campus.intro_id).int_at("id")
    _ = post_grade(staff, flo, "FALL", "CHEM2", "F")
    expect enroll_in(flo, "SPRING", "CHEM2").text_at("status") == "cleared"

    expect add_person("abe", :adviser).client.delete("{path}/{id}").status() == 204
    expect campus.findings(flo) == "CHEM2 not lost"
    expect flo.client.get(path).json_at("items") == "[]"
  })
}

test "a waiver covers no other requirement, even one with the same name and rule" {
  with_required_lab(staff => {
    (adviser, ann) = (add_person("ada", :adviser), add_person("ann", :student))
    _ = campus.require_that(staff.science, "MATH1", "intro", passed("CHEM1", :c))
    _ = waive(adviser, ann, campus.intro_id)

    lecture = enroll_in(ann, "SPRING", "CHEM2")
    expect lecture.text_at("status") == "blocked"
    expect lecture.json_at("requirements")
      == `[{"id":1,"name":"intro","status":"cleared","is_waived":true},`
        + `{"id":4,"name":"lab","status":"blocked","is_waived":false}]`
    expect enroll_in(ann, "SPRING", "MATH1").text_at("status") == "blocked"
    expect ann.client.get("/students/{ann.id}/transcript").int_at("credits") == 0
  })
}

test "a waiver ends when its requirement is reworded" {
  with_required_lab(staff => {
    (adviser, ann) = (add_person("ada", :adviser), add_chemist("ann"))
    _ = waive(adviser, ann, campus.intro_id)
    _ = campus.require_that(staff.science, "CHEM2", "intro", passed("CHEM1", :c))
    expect standings(ann) == "CHEM1 cleared, CHEM2 cleared, LAB2 cleared"

    _ = campus.require_that(staff.science, "CHEM2", "intro", passed("MATH1"))
    expect standings(ann) == "CHEM1 cleared, CHEM2 blocked, LAB2 blocked"
    expect ann.client.get("/students/{ann.id}/waivers").json_at("items.0.is_in_force") == "false"
    expect outcome(waive(adviser, add_chemist("bo"), campus.intro_id)) == "409 retired"
    expect waive(adviser, ann, 99).status() == 404
  })
}

test "the database refuses to change what a waiver is of" {
  with_required_lab(_ => {
    (adviser, ann) = (add_person("ada", :adviser), add_chemist("ann"))
    _ = waive(adviser, ann, campus.intro_id)
    expect campus.run_sql("update requirement set course = 'MATH1' where name = 'intro'") fails _
    expect campus.run_sql("update requirement set name = 'other' where name = 'intro'") fails _
    expect campus.run_sql("update requirement set rule = 'null' where name = 'intro'") fails _
    expect standings(ann) == "CHEM1 cleared, CHEM2 cleared, LAB2 cleared"

    campus.run_sql("update requirement set retired_at = now() where name = 'intro'")
    expect campus.run_sql("update requirement set retired_at = null where name = 'intro'") fails _
  })
}

test "only an adviser grants or revokes a waiver" {
  with_required_lab(_ => {
    (adviser, ann) = (add_person("ada", :adviser), add_chemist("ann"))
    id = waive(adviser, ann, campus.intro_id).int_at("id")
    roles = access.Role.all.filter(role => role is not :adviser)
    for other in roles.map(role => add_person(role.name, role)) + [ann] {
      expect waive(other, ann, 2).status() == 403
      expect other.client.delete("/students/{ann.id}/waivers/{id}").status() == 403
    }

    expect waive(adviser, adviser, 2).status() == 404
  })
}
