// Scenes of a term's list of the enrollments that still need a grade.
import keys { KeyChecks }
import server/scenarios
import ./campus { add_person, enroll_in, post_grade, registrar, with_old_campus }

with scenarios, Keys, KeyChecks = campus.test_keys()

// The items of a term's list, as JSON, read one to a page.
fn ungraded(term: Str) -> List<Text> {
  path = "/terms/{term}/ungraded?limit=1"
  var page = registrar().get(path), items = List<Text>()
  loop {
    expect page.int_at("items.size") <= 1
    if page.int_at("items.size") == 1 { items.push(page.json_at("items.0")) }
    if not page.contains(`"next":"`) { return items }
    page = registrar().get("{path}&after={page.text_at("next")}")
  }
}

test "a student who's left off a sheet is on the term's list, and so is one whose grade is removed" {
  with_old_campus(staff => {
    _ = campus.add_term("LATER", campus.day(300))
    for course in ["CHEM1", "LAB2"] { _ = campus.offer("LATER", course, staff.instructor) }
    [hal, ida, jo, kim] = ["hal", "ida", "jo", "kim"].map(name => add_person(name, :student))
      else panic("there are four")
    for student in [hal, ida, jo, kim] { _ = enroll_in(student, "LATER", "CHEM1") }
    _ = enroll_in(jo, "LATER", "LAB2")
    _ = registrar().patch("/terms/LATER", `{"is_open":false}`)
    _ = post_grade(staff, hal, "LATER", "CHEM1", "A")
    _ = campus.withdraw_from(ida, "CHEM1")

    left: List<Text> = [
      `{"id":3,"student_id":6,"student_name":"jo","course":"CHEM1","instructor_id":3}`,
      `{"id":4,"student_id":7,"student_name":"kim","course":"CHEM1","instructor_id":3}`,
      `{"id":5,"student_id":6,"student_name":"jo","course":"LAB2","instructor_id":3}`,
    ]
    expect ungraded("LATER") == left
    expect campus.findings(kim) == ""

    _ = campus.remove_grade(hal, "CHEM1")
    first: Text = `{"id":1,"student_id":4,"student_name":"hal","course":"CHEM1","instructor_id":3}`
    expect ungraded("LATER") == [first] + left
  })
}

test "only a registrar reads the list, and only of a term that exists" {
  with_old_campus(staff => {
    ann = campus.add_chemist("ann")
    expect registrar().get("/terms/PAST/ungraded").json_at("items") == "[]"
    expect registrar().get("/terms/NOPE/ungraded").status() == 404
    for other in [ann, add_person("ada", :adviser), staff.instructor, staff.science] {
      expect other.client.get("/terms/FALL/ungraded").status() == 403
    }
  })
}
