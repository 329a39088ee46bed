import keys { KeyChecks }
import server/scenarios
import ./campus { add_person, enroll_in, post_grade, with_campus, with_required_lab }
import ./rules

with scenarios, Keys, KeyChecks = campus.test_keys()

test "a transcript has each finished course once, at its best grade" {
  with_required_lab(staff => {
    ann = add_person("ann", :student)
    path = "/students/{ann.id}/transcript"
    expect ann.client.get(path).body == `{"credits":0,"courses":[]}`

    for (term, course, grade) in [
      ("FALL", "CHEM1", "D"),
      ("SPRING", "CHEM1", "B+"),
      ("SUMMER", "CHEM1", "F"),
      ("FALL", "MATH1", "F"),
    ] {
      _ = enroll_in(ann, term, course)
      _ = post_grade(staff, ann, term, course, grade)
    }

    _ = enroll_in(ann, "SUMMER", "CHEM2")
    expect ann.client.get(path).body
      == `{"credits":4,"courses":[`
        + `{"course":"CHEM1","best_grade":"B+","credits":4,"is_transfer":false},`
        + `{"course":"MATH1","best_grade":"F","credits":0,"is_transfer":false}]}`
    expect add_person("bo", :student).client.get(path).status() == 403
  })
}

test "a rule about credits counts a repeated course once" {
  with_campus(staff => {
    ann = add_person("ann", :student)
    _ = campus.require_that(staff.science, "MATH1", "experience", rules.credits(8))
    for term in ["FALL", "SPRING"] {
      _ = enroll_in(ann, term, "CHEM1")
      _ = post_grade(staff, ann, term, "CHEM1", "A")
    }

    expect enroll_in(ann, "SUMMER", "MATH1").text_at("status") == "blocked"
    _ = campus.require_that(staff.science, "MATH1", "experience", rules.credits(4, :a))
    expect campus.standings(ann) == "CHEM1 A, CHEM1 A, MATH1 cleared"
  })
}

test "a line has the best of any two grades, and is a transfer only if that's the better one" {
  (here, other) = (each(Grade.all), each(Grade.all))
  attempt = Enrollment { course: "A", term_start: 2, grade: here }
  var record = Record { student_id: 1, enrollments: [attempt] }
  record.credits["A"] = 4
  is_elsewhere = other.is_pass() and each(true, false)
  if is_elsewhere {
    record.transfers = [Transfer { course: "A", finished: 9, grade: other }]
  } else {
    record.enrollments.push(Enrollment { course: "A", term_start: 3, grade: other })
  }

  best_grade = if Int(other) > Int(here) { other } else { here }
  credits = if ["W", "F", "NP"].has(best_grade.letter) { 0 } else { 4 }
  line = Line { course: "A", best_grade, credits, is_transfer: is_elsewhere and best_grade != here }
  expect transcript_of(record) == Transcript { credits, courses: [line] }
}

test "courses that were only transferred come last, by date, with the catalog's credits" {
  with_campus(staff => {
    ann = add_person("ann", :student)
    _ = campus.add_course(staff.science, "ART", credits: 3)
    _ = campus.transfer(ann, "ART", "A", campus.day(0))
    for course in ["CHEM3", "MATH1"] { _ = campus.transfer(ann, course, "C") }
    _ = enroll_in(ann, "FALL", "MATH1")
    _ = campus.withdraw_from(ann, "MATH1")
    expect campus.transcript(ann)
      == "11 credits, MATH1 C 4 by transfer, CHEM3 C 4 by transfer, ART A 3 by transfer"
  })
}
