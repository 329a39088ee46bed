import keys { KeyChecks }
import tasks
import server/scenarios { move_clock }
import ./campus {
  add_person, enroll_in, findings, outcome, registrar, standings, transfer, with_campus,
}
import ./rules

with scenarios, Keys, KeyChecks = campus.test_keys()

test "transfers are recorded, listed in pages and removed" {
  with_campus(staff => {
    ann = add_person("ann", :student)
    path = "/students/{ann.id}/transfers"
    _ = campus.add_course(staff.science, "NEVER-OFFERED")
    added = transfer(ann, "NEVER-OFFERED", "B")
    expect added.status() == 201
      and added.body
        == `{"id":1,"course":"NEVER-OFFERED","grade":"B","institution":"Hill College",`
          + `"finished_on":"2026-06-01"}`
    expect transfer(ann, "CHEM1", "P").text_at("grade") == "P"

    first = ann.client.get("{path}?limit=1")
    expect first.json_at("items") == "[{added.body}]"
    expect ann.client.get("{path}?after={first.text_at("next")}").text_at("items.0.course")
      == "CHEM1"

    expect registrar().delete("{path}/1").status() == 204
    expect registrar().delete("{path}/1").status() == 404
    expect ann.client.get(path).int_at("items.size") == 1
    expect transfer(ann, "NEVER-OFFERED", "A").status() == 201
  })
}

test "a transfer needs a known course, a pass, an institution and a date" {
  with_campus(_ => {
    ann = add_person("ann", :student)
    for grade in ["F", "NP", "W", "E"] {
      expect outcome(transfer(ann, "CHEM1", grade)) == "400 grade"
    }

    for date in ["2027-02-30", "soon", "", "0000-01-01"] {
      expect transfer(ann, "CHEM1", "B", date).status() == 400
    }

    for institution in ["", "é".repeat(201), "a\0b"] {
      expect transfer(ann, "CHEM1", "B", institution: institution).status() == 400
    }

    expect transfer(ann, "NOPE", "B").status() == 404
    expect transfer(ann, "CHEM1", "D-", "0001-01-01", "é".repeat(200)).status() == 201
    expect transfer(ann, "CHEM2", "A+", campus.day(0), "X").status() == 201
    expect ann.client.get("/students/{ann.id}/transfers").int_at("items.size") == 2
  })
}

test "a course that hasn't finished can't be transferred" {
  with_campus(_ => {
    cy = add_person("cy", :student)
    _ = enroll_in(cy, "FALL", "CHEM2")
    for finished_on in [campus.day(1), "9999-12-31"] {
      expect outcome(transfer(cy, "CHEM1", "B", finished_on)) == "400 finished_on"
    }

    expect standings(cy) == "CHEM2 blocked" and campus.transcript(cy) == "0 credits"
    expect transfer(cy, "CHEM1", "B", campus.day(0)).status() == 201
    expect standings(cy) == "CHEM2 cleared"
    expect campus.transcript(cy) == "4 credits, CHEM1 B 4 by transfer"
  })
}

test "at any hour, a transfer counts if it has finished, and is otherwise refused" {
  is_late_in_day = each(false, true)
  with_campus(_ => {
    campus.move_to_edge_of_day(is_late_in_day)
    for days_left in [-700_000, -334, -1, 0, 1, 2, 31, 306, 2_900_000] {
      ann = add_person("ann", :student)
      expect outcome(transfer(ann, "CHEM1", "B", campus.day(days_left)))
        == if days_left <= 0 { "201" } else { "400 finished_on" }
      expect enroll_in(ann, "FALL", "CHEM2").text_at("status")
        == if days_left <= 0 { "cleared" } else { "blocked" }
    }
  })
}

test "a future transfer that an earlier release saved still counts" {
  with_campus(staff => {
    campus.teach(staff, "SEMINAR", ["FALL"], needs: rules.credits(8))
    ann = add_person("ann", :student)
    campus.run_sql("""
      insert into transfer (student_id, course, grade, institution, finished_on) values
        ({ann.id}, 'CHEM1', 'B', 'Hill College', '2027-08-15'),
        ({ann.id}, 'MATH1', 'A', 'Hill College', '9999-12-31')
      """)
    for course in ["CHEM2", "SEMINAR"] { _ = enroll_in(ann, "FALL", course) }
    expect standings(ann) == "CHEM2 cleared, SEMINAR blocked"
    expect campus.transcript(ann) == "8 credits, CHEM1 B 4 by transfer, MATH1 A 4 by transfer"
    expect ann.client.get("/students/{ann.id}/transfers").int_at("items.size") == 2
  })
}

test "a student transfers a course once, even if it's sent twice at the same time" {
  with_campus(_ => {
    (ann, bo) = (add_person("ann", :student), add_person("bo", :student))
    statuses =
      simulate(only: [], () => tasks.map_index(2, _ => transfer(ann, "CHEM1", "B").status()))
    expect statuses.sorted() == [201, 409]
    expect outcome(transfer(ann, "CHEM1", "A")) == "409 already_transferred"
    expect transfer(bo, "CHEM1", "A").status() == 201
  })
}

test "the student and advisers read transfers, and only a registrar changes them" {
  with_campus(_ => {
    (ann, bo) = (add_person("ann", :student), add_person("bo", :student))
    path = "/students/{ann.id}/transfers"
    added = transfer(ann, "CHEM1", "B")
    body = `{"course":"MATH1","grade":"A","institution":"Home","finished_on":"2026-06-01"}`
    for role in access.Role.all.filter(role => role is not :registrar) {
      other = add_person(role.name, role)
      expect other.client.get(path).status() == if role is :adviser { 200 } else { 403 }
      for client in [other.client, ann.client] {
        expect client.post(path, body).status() == 403
        expect client.delete("{path}/1").status() == 403
      }
    }

    expect registrar().delete("/students/{bo.id}/transfers/1").status() == 404
    expect registrar().post("/students/1/transfers", body).status() == 404
    expect registrar().get(path).json_at("items") == "[{added.body}]"
    expect bo.client.get("/students/{bo.id}/transfers").json_at("items") == "[]"
  })
}

test "a transfer clears a course until it's removed" {
  with_campus(_ => {
    (ed, bo) = (add_person("ed", :student), add_person("bo", :student))
    id = transfer(ed, "CHEM1", "B").int_at("id")
    expect standings(ed) == "" and campus.transcript(ed) == "4 credits, CHEM1 B 4 by transfer"
    expect enroll_in(ed, "FALL", "CHEM2").text_at("status") == "cleared"
    expect enroll_in(bo, "FALL", "CHEM2").text_at("status") == "blocked"
    expect findings(ed) == "" and findings(bo) == "CHEM2 not lost"

    _ = registrar().delete("/students/{ed.id}/transfers/{id}")
    expect findings(ed) == "CHEM2 not lost" and campus.transcript(ed) == "0 credits"
  })
}

test "a transfer counts for terms that start after it finished, and is never a companion" {
  with_campus(_ => {
    move_clock(24h * 184)  // To FALL's first day.
    for (finished_on, in_fall) in [("2027-08-31", "cleared"), ("2027-09-01", "blocked")] {
      flo = add_person("flo", :student)
      expect transfer(flo, "CHEM1", "A", finished_on).status() == 201
      for term in ["FALL", "SPRING"] { _ = enroll_in(flo, term, "CHEM2") }
      expect standings(flo) == "CHEM2 {in_fall}, CHEM2 cleared"
    }

    move_clock(24h * 131)  // To SPRING's.
    gil = add_person("gil", :student)
    expect transfer(gil, "CHEM2", "A", "2028-01-10").status() == 201
    expect enroll_in(gil, "SPRING", "LAB2").text_at("status") == "blocked"
  })
}

test "a transferred course may be taken here too, and still counts once" {
  with_campus(staff => {
    campus.teach(staff, "HONORS", ["SPRING"], needs: rules.passed("CHEM1", :c_plus))
    campus.teach(staff, "SEMINAR", ["SPRING"], needs: rules.credits(8))
    hal = add_person("hal", :student)
    _ = transfer(hal, "CHEM1", "P")
    expect staff.instructor.client.get("/terms/FALL/courses/CHEM1/grades").json_at("items") == "[]"
    _ = enroll_in(hal, "FALL", "CHEM1")
    for course in ["CHEM2", "HONORS", "SEMINAR"] { _ = enroll_in(hal, "SPRING", course) }
    expect standings(hal) == "CHEM1 cleared, CHEM2 cleared, HONORS provisional, SEMINAR blocked"

    _ = campus.post_grade(staff, hal, "FALL", "CHEM1", "C-")
    expect findings(hal) == "HONORS lost, SEMINAR not lost"
    expect campus.transcript(hal) == "4 credits, CHEM1 P 4 by transfer"
    _ = campus.post_grade(staff, hal, "FALL", "CHEM1", "C")
    expect campus.transcript(hal) == "4 credits, CHEM1 C 4"
  })
}

test "the audit goes by today's transfers when it takes grades back" {
  with_campus(staff => {
    campus.teach(staff, "SEMINAR", ["SPRING"], needs: rules.credits(8))
    ann = add_person("ann", :student)
    _ = enroll_in(ann, "FALL", "CHEM1")
    _ = enroll_in(ann, "SPRING", "SEMINAR")
    _ = campus.post_grade(staff, ann, "FALL", "CHEM1", "NP")
    expect findings(ann) == "SEMINAR not lost"
    id = transfer(ann, "MATH1", "B").int_at("id")
    expect findings(ann) == "SEMINAR lost"
    _ = registrar().delete("/students/{ann.id}/transfers/{id}")
    expect findings(ann) == "SEMINAR not lost"
  })
}
