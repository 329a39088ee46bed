import keys { KeyChecks }
import tasks
import server/scenarios { move_clock, set_peer, wait }
import ./campus {
  add_chemist, add_person, enroll_in, findings, listed, post_grade, registrar, with_campus,
  with_required_lab,
}

with scenarios, Keys, KeyChecks = campus.test_keys()

test "the audit lists what a poor grade brings down, with its companion and its sequel" {
  with_required_lab(staff => {
    (ann, bo, _) = (add_chemist("ann"), add_chemist("bo"), add_chemist("cy"))
    _ = enroll_in(ann, "SUMMER", "CHEM3")
    expect registrar().get("/audit").body == `{"items":[],"next":null}`

    _ = post_grade(staff, ann, "FALL", "CHEM1", "C-")
    _ = post_grade(staff, bo, "FALL", "CHEM1", "C")
    report = registrar().get("/audit")
    expect listed(report) == "ann CHEM2, ann LAB2, ann CHEM3"
    expect report.json_at("items.0.falls_with") == "[]"
    expect findings(ann) == "CHEM2 lost, LAB2 lost with CHEM2, CHEM3 lost with CHEM2"
    for i in 1..3 {
      expect report.json_at("items.{i}.falls_with") == `[{"id":2,"term":"SPRING","course":"CHEM2"}]`
    }

    expect listed(registrar().get("/audit?term=SPRING")) == "ann CHEM2, ann LAB2"
    expect listed(registrar().get("/audit?term=SUMMER")) == "ann CHEM3"
    expect registrar().get("/audit?term=WINTER").status() == 404
  })
}

test "a waiver, a correction or a drop takes a student off the list" {
  with_required_lab(staff => {
    (ann, bo, cy) = (add_chemist("ann"), add_chemist("bo"), add_chemist("cy"))
    for student in [ann, bo, cy] { _ = post_grade(staff, student, "FALL", "CHEM1", "F") }
    _ = campus.waive(add_person("ada", :adviser), ann, campus.intro_id)
    _ = post_grade(staff, bo, "FALL", "CHEM1", "B")
    expect listed(registrar().get("/audit")) == "cy CHEM2, cy LAB2"

    for id in [8, 9] { _ = registrar().delete("/students/{cy.id}/enrollments/{id}") }
    expect listed(registrar().get("/audit")) == ""
  })
}

test "an enrollment that never stood is listed, but isn't blamed on grades" {
  with_required_lab(staff => {
    ann = add_person("ann", :student)
    _ = enroll_in(ann, "FALL", "CHEM1")
    _ = post_grade(staff, ann, "FALL", "CHEM1", "D")
    wait(1m)
    for course in ["CHEM2", "LAB2"] { _ = enroll_in(ann, "SPRING", course) }
    _ = post_grade(staff, ann, "FALL", "CHEM1", "D")  // Sending it again doesn't make it news.

    expect findings(ann) == "CHEM2 not lost, LAB2 not lost with CHEM2"
  })
}

test "a correction is blamed only if an earlier grade would have done" {
  // CHEM2 needs a C. Ann registers for it after the first grades, and before the rest.
  (before, after, is_lost) = each(
    ("B", "D", true),
    ("B", "D F", true),
    ("D", "D+", false),
    ("D", "F", false),
    ("D", "B D", true),
    ("B D", "F", false),
    ("B D", "B F", true),
    ("P", "C-", true),
    ("C-", "NP", false),
    ("NP", "P NP", true),
  )

  with_required_lab(staff => {
    ann = add_person("ann", :student)
    _ = enroll_in(ann, "FALL", "CHEM1")
    for grade in before.words() { _ = post_grade(staff, ann, "FALL", "CHEM1", grade) }
    for course in ["CHEM2", "LAB2"] { _ = enroll_in(ann, "SPRING", course) }
    for grade in after.words() { _ = post_grade(staff, ann, "FALL", "CHEM1", grade) }

    cause = if is_lost { "lost" } else { "not lost" }
    expect findings(ann) == "CHEM2 {cause}, LAB2 {cause} with CHEM2"
  })
}

test "an enrollment that never stood isn't blamed on an unrelated grade" {
  with_campus(staff => {
    ann = add_person("ann", :student)
    _ = enroll_in(ann, "FALL", "MATH1")
    _ = enroll_in(ann, "SUMMER", "CHEM3")
    _ = post_grade(staff, ann, "FALL", "MATH1", "F")
    expect findings(ann) == "CHEM3 not lost"
  })
}

test "an enrollment that never stood isn't blamed on the grade of a blocked prerequisite" {
  with_required_lab(staff => {
    ann = add_person("ann", :student)
    _ = enroll_in(ann, "SPRING", "CHEM2")
    expect enroll_in(ann, "SUMMER", "CHEM3").text_at("status") == "blocked"
    _ = post_grade(staff, ann, "SPRING", "CHEM2", "F")
    expect findings(ann) == "CHEM3 not lost"

    // A pass counts even in a blocked course, so now there's something to lose.
    for grade in ["C", "F"] { _ = post_grade(staff, ann, "SPRING", "CHEM2", grade) }
    expect findings(ann) == "CHEM3 lost"
  })
}

test "a course that's dropped and added again dates from then, and its lab doesn't" {
  with_campus(staff => {
    di = add_chemist("di")
    _ = post_grade(staff, di, "FALL", "CHEM1", "F")
    expect di.client.delete(campus.enrollment_path(di, "CHEM2")).status() == 204
    expect listed(registrar().get("/audit")) == "di LAB2" and findings(di) == "LAB2 not lost"

    _ = enroll_in(di, "SPRING", "CHEM2")
    expect findings(di) == "CHEM2 not lost, LAB2 lost with CHEM2"
  })
}

test "pages miss nobody, and keep a student's courses together" {
  with_required_lab(staff => {
    ann = add_chemist("ann")
    for i in 0..batch_size { _ = enroll_in(add_person("s{i}", :student), "FALL", "MATH1") }
    (bo, cy) = (add_chemist("bo"), add_chemist("cy"))
    for student in [ann, bo, cy] { _ = post_grade(staff, student, "FALL", "CHEM1", "F") }

    first = registrar().get("/audit?limit=2")
    expect listed(first) == "ann CHEM2, ann LAB2, bo CHEM2, bo LAB2"
    second = registrar().get("/audit?limit=1&after={first.int_at("next")}")
    expect listed(second) == "cy CHEM2, cy LAB2" and second.json_at("next") == "null"
  })
}

test "a page that runs out of time says where to go on from, even if it's empty" {
  with_required_lab(staff => {
    for i in 0..=batch_size { _ = enroll_in(add_person("s{i}", :student), "FALL", "MATH1") }
    _ = post_grade(staff, add_chemist("ann"), "FALL", "CHEM1", "F")
    set_peer("sql", :slow(1s))

    first = registrar().get("/audit")
    expect listed(first) == ""
    second = registrar().get("/audit?after={first.int_at("next")}")
    expect listed(second) == "ann CHEM2, ann LAB2" and second.json_at("next") == "null"
  })
}

test "a registration that races a failing grade is always caught" {
  with_required_lab(staff => {
    ann = add_person("ann", :student)
    _ = enroll_in(ann, "FALL", "CHEM1")
    _ = enroll_in(ann, "SPRING", "LAB2")
    replies = simulate(only: [], () => tasks.map_index(2, i => {
      if i == 0 { return enroll_in(ann, "SPRING", "CHEM2") }
      post_grade(staff, ann, "FALL", "CHEM1", "F")
    }))

    expect ["provisional", "blocked"].has(replies[0].text_at("status"))
    cause = if replies[0].text_at("status") == "provisional" { "lost" } else { "not lost" }
    expect findings(ann) == "CHEM2 {cause}, LAB2 lost with CHEM2"
  })
}

test "a registration that races a correction is lost to it only if it was cleared first" {
  with_required_lab(staff => {
    ann = add_person("ann", :student)
    _ = enroll_in(ann, "FALL", "CHEM1")
    _ = post_grade(staff, ann, "FALL", "CHEM1", "B")
    _ = enroll_in(ann, "SPRING", "LAB2")
    replies = simulate(only: [], () => tasks.map_index(2, i => {
      if i == 0 { return enroll_in(ann, "SPRING", "CHEM2") }
      post_grade(staff, ann, "FALL", "CHEM1", "F")
    }))

    expect ["cleared", "blocked"].has(replies[0].text_at("status"))
    cause = if replies[0].text_at("status") == "cleared" { "lost" } else { "not lost" }
    expect findings(ann) == "CHEM2 {cause}, LAB2 lost with CHEM2"
  })
}

// A sheet is stamped from the start of its transaction. Setting the clock back stands in for one
// that began before MATH1's, and was saved after Ann had registered.
test "a slow sheet is blamed, even if a quicker one was saved before the registration" {
  with_required_lab(staff => {
    ann = add_person("ann", :student)
    for course in ["CHEM1", "MATH1"] { _ = enroll_in(ann, "FALL", course) }
    wait(1m)
    _ = post_grade(staff, ann, "FALL", "MATH1", "A")
    _ = enroll_in(ann, "SPRING", "LAB2")
    expect enroll_in(ann, "SPRING", "CHEM2").text_at("status") == "provisional"
    move_clock(-5s)
    _ = post_grade(staff, ann, "FALL", "CHEM1", "F")
    expect findings(ann) == "CHEM2 lost, LAB2 lost with CHEM2"
  })
}

test "whatever the clock says, grades are blamed for just those enrollments that once stood" {
  set_time_limit(5m)
  postings = [("MATH1", "A"), ("CHEM1", "B"), ("CHEM1", "D")]
  (drift, registers_at) = (each(-1m, 1m), each(0..3))
  with_required_lab(staff => {
    for first in postings {
      for second in postings {
        ann = add_person("ann", :student)
        for course in ["CHEM1", "MATH1"] { _ = enroll_in(ann, "FALL", course) }
        _ = enroll_in(ann, "SPRING", "LAB2")

        var has_stood = false
        for at, (course, grade) in [first, second, ("CHEM1", "F")] {
          if at == registers_at { _ = enroll_in(ann, "SPRING", "CHEM2") }
          if not campus.standings(ann).contains("blocked") { has_stood = true }
          move_clock(drift)
          _ = post_grade(staff, ann, "FALL", course, grade)
        }

        page = registrar().get("/audit?after={ann.id - 1}")
        expect listed(page) == "ann CHEM2, ann LAB2"
        expect page.json_at("items.0.is_lost_to_grades") == "{has_stood}"
      }
    }
  })
}

test "an enrollment that an earlier release made is judged by when it was made" {
  with_required_lab(staff => {
    ann = add_person("ann", :student)
    _ = enroll_in(ann, "FALL", "CHEM1")
    _ = enroll_in(ann, "SPRING", "LAB2")
    _ = enroll_in(ann, "SPRING", "CHEM2")
    _ = post_grade(staff, ann, "FALL", "CHEM1", "F")
    _ = enroll_in(ann, "SUMMER", "CHEM3")
    campus.run_sql("update enrollment set grades_seen_until = null")
    expect findings(ann) == "CHEM2 lost, LAB2 lost with CHEM2, CHEM3 not lost with CHEM2"
  })
}

test "only a registrar sees the audit" {
  with_campus(_ => {
    for role in access.Role.all {
      status = add_person(role.name, role).client.get("/audit").status()
      expect status == if role is :registrar { 200 } else { 403 }
    }
  })
}
