import keys { KeyChecks }
import tasks
import server/scenarios
import ./campus {
  add_chemist, add_person, outcome, post_grade, registrar, standings, with_campus,
  with_required_lab,
}
import ./rules

with scenarios, Keys, KeyChecks = campus.test_keys()

const class_path: Str = "/terms/FALL/courses/CHEM1/grades"

fn sheet_of(take marks: List<Mark>) -> Text { json.encode(GradeSheet { grades: marks }) }

test "a grade clears or blocks what waited for it, and so does a correction" {
  with_required_lab(staff => {
    ann = add_chemist("ann")
    expect post_grade(staff, ann, "FALL", "CHEM1", "C").status() == 204
    expect standings(ann) == "CHEM1 C, CHEM2 cleared, LAB2 cleared"
    expect post_grade(staff, ann, "FALL", "CHEM1", "C-").status() == 204
    expect standings(ann) == "CHEM1 C-, CHEM2 blocked, LAB2 blocked"
  })
}

test "P clears what needs a C, and correcting it to NP loses that too" {
  with_campus(staff => {
    campus.teach(staff, "HONORS", ["SPRING"], needs: rules.passed("CHEM1", :c_plus))
    ann = add_chemist("ann")
    _ = campus.enroll_in(ann, "SPRING", "HONORS")
    expect post_grade(staff, ann, "FALL", "CHEM1", "P").status() == 204
    expect standings(ann) == "CHEM1 P, CHEM2 cleared, HONORS blocked, LAB2 cleared"
    expect campus.findings(ann) == "HONORS lost"
    expect campus.transcript(ann) == "4 credits, CHEM1 P 4"

    expect post_grade(staff, ann, "FALL", "CHEM1", "NP").status() == 204
    expect campus.findings(ann) == "CHEM2 lost, HONORS lost, LAB2 lost with CHEM2"
    expect campus.transcript(ann) == "0 credits, CHEM1 NP 0"
  })
}

test "a sheet is saved whole or not at all" {
  with_required_lab(staff => {
    (ann, bo, cy) = (add_chemist("ann"), add_chemist("bo"), add_person("cy", :student))
    (teacher, first) = (staff.instructor.client, Mark { student_id: ann.id, grade: :a })
    for wrong in [cy.id, ann.id] {
      sheet = sheet_of([first, Mark { student_id: wrong, grade: :b }])
      expect outcome(teacher.post(class_path, sheet)) == "400 grades[1].student_id"
    }

    expect post_grade(staff, ann, "FALL", "CHEM1", "E").status() == 400
    expect outcome(post_grade(staff, ann, "FALL", "CHEM1", "W")) == "400 grades[0].grade"
    expect teacher.get(class_path).json_at("items.0.grade") == "null"

    _ = teacher.post(class_path, sheet_of([first, Mark { student_id: bo.id, grade: :d_plus }]))
    expect teacher.get(class_path).json_at("items")
      == `[{"student_id":4,"name":"ann","grade":"A"},{"student_id":5,"name":"bo","grade":"D+"}]`
  })
}

test "only the offering's own instructor sees and grades it" {
  with_required_lab(staff => {
    ann = add_chemist("ann")
    sheet = sheet_of([Mark { student_id: ann.id, grade: :a }])
    others = access.Role.all.map(role => add_person(role.name, role))
    for other in others + [ann] {
      expect other.client.get(class_path).status() == 403
      expect other.client.post(class_path, sheet).status() == 403
    }

    substitute = add_person("sue", :instructor)
    _ = campus.offer("FALL", "CHEM1", substitute)
    expect staff.instructor.client.post(class_path, sheet).status() == 403
    expect substitute.client.post(class_path, sheet).status() == 204
  })
}

test "nobody can drop a course that has its grade, whether or not that was corrected" {
  with_required_lab(staff => {
    ann = add_chemist("ann")
    for grade in ["F", "D"] {
      _ = post_grade(staff, ann, "FALL", "CHEM1", grade)
      for client in [ann.client, registrar()] {
        expect outcome(client.delete(campus.enrollment_path(ann, "CHEM1"))) == "409 already_graded"
      }

      expect standings(ann) == "CHEM1 {grade}, CHEM2 blocked, LAB2 blocked"
    }
  })
}

test "when a drop races a grade, only one of them is accepted" {
  with_required_lab(staff => {
    ann = add_chemist("ann")
    (graded, dropped) = (0, 1)
    statuses = simulate(only: [], () => tasks.map_index(2, i => {
      if i == graded { return post_grade(staff, ann, "FALL", "CHEM1", "F").status() }
      ann.client.delete("/students/{ann.id}/enrollments/1").status()
    }))

    if statuses[graded] == 204 {
      expect statuses[dropped] == 409 and standings(ann) == "CHEM1 F, CHEM2 blocked, LAB2 blocked"
    } else {
      expect statuses == [400, 204] and standings(ann) == "CHEM2 blocked, LAB2 blocked"
    }
  })
}

test "whatever fails, a sheet is never half saved, and one that was accepted is kept" {
  with_required_lab(staff => {
    (ann, bo) = (add_chemist("ann"), add_chemist("bo"))
    sheet =
      sheet_of([Mark { student_id: ann.id, grade: :a }, Mark { student_id: bo.id, grade: :f }])
    reply = simulate(() => staff.instructor.client.post(class_path, sheet))

    class = staff.instructor.client.get(class_path)
    saved = (class.json_at("items.0.grade"), class.json_at("items.1.grade"))
    expect saved == (`"A"`, `"F"`) or (saved == ("null", "null") and reply.end is not :status(204))
  })
}
