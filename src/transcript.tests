import keys { KeyChecks }
import server/scenarios
import ./campus { add_person, enroll_in, post_grade, with_campus }
import ./rules

with scenarios, Keys, KeyChecks = campus.test_keys()

test "a transcript has each finished course once, at its best grade" {
  with_campus(staff => {
    ann = add_person("ann", :student)
    path = "/students/{ann.id}/transcript"
    expect ann.client.get(path).body == `{"credits":0,"courses":[]}`

    for (term, course, grade) in [
      ("FALL", "CHEM1", "D"),
      ("SPRING", "CHEM1", "B+"),
      ("SUMMER", "CHEM1", "F"),
      ("FALL", "MATH1", "F"),
    ] {
      _ = enroll_in(ann, term, course)
      _ = post_grade(staff, ann, term, course, grade)
    }

    _ = enroll_in(ann, "SUMMER", "CHEM2")
    expect ann.client.get(path).body
      == `{"credits":4,"courses":[{"course":"CHEM1","best_grade":"B+","credits":4},`
        + `{"course":"MATH1","best_grade":"F","credits":0}]}`
    expect add_person("bo", :student).client.get(path).status() == 403
  })
}

test "a rule about credits counts a repeated course once" {
  with_campus(staff => {
    ann = add_person("ann", :student)
    _ = campus.require_that(staff.science, "MATH1", "experience", rules.credits(8))
    for term in ["FALL", "SPRING"] {
      _ = enroll_in(ann, term, "CHEM1")
      _ = post_grade(staff, ann, term, "CHEM1", "A")
    }

    expect enroll_in(ann, "SUMMER", "MATH1").text_at("status") == "blocked"
    _ = campus.require_that(staff.science, "MATH1", "experience", rules.credits(4, :a))
    expect campus.standings(ann) == "CHEM1 A, CHEM1 A, MATH1 cleared"
  })
}
