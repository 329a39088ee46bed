import keys { KeyChecks }
import server/scenarios
import ./campus { add_person, paged, registrar, with_server }

with scenarios, Keys, KeyChecks = campus.test_keys()

test "terms are listed in order, and no two share a code or a start" {
  with_server(() => {
    expect campus.add_term("SPRING", "2028-01-10").status() == 201
    expect campus.add_term("FALL", "2027-09-01").status() == 201
    expect campus.add_term("FALL", "2028-09-01").status() == 409
    expect campus.add_term("AUTUMN", "2027-09-01").status() == 409
    expect registrar().patch("/terms/FALL", `{"is_open":false}`).status() == 200

    terms = registrar().get("/terms")
    expect terms.json_at("items.0") == `{"code":"FALL","starts_on":"2027-09-01","is_open":false}`
    expect terms.json_at("items.1") == `{"code":"SPRING","starts_on":"2028-01-10","is_open":true}`
  })
}

fn values_of(field: Str, items: [Text]) -> List<Text> {
  items.map(item => json.parse(item).at(field).text())
}

test "the pages of each list have all of it, with terms by date and courses by code" {
  with_server(() => {
    (science, ivan) = (add_person("science", :department), add_person("ivan", :instructor))
    _ = campus.add_term("AUTUMN", "2028-09-01")
    _ = campus.add_term("WINTER", "2028-01-10")
    _ = campus.add_term("FALL", "2029-09-01")
    for course in ["MATH1", "CHEM1", "LAB2"] { _ = campus.add_course(science, course) }
    for course in ["MATH1", "CHEM1"] { _ = campus.offer("WINTER", course, ivan) }
    _ = campus.offer("AUTUMN", "LAB2", ivan)

    expect values_of("code", paged("/terms")) == ["WINTER", "AUTUMN", "FALL"]
    expect values_of("code", paged("/courses")) == ["CHEM1", "LAB2", "MATH1"]
    expect values_of("course", paged("/terms/WINTER/courses")) == ["CHEM1", "MATH1"]
    for path in ["/terms", "/courses", "/terms/WINTER/courses"] {
      expect registrar().get("{path}?after=CHEM1").status() == 400
    }
  })
}

test "only a department adds a course, and its code has one spelling" {
  with_server(() => {
    (science, ann) = (add_person("science", :department), add_person("ann", :student))
    expect campus.add_course(ann, "CHEM1").status() == 403
    expect campus.add_course(science, "CHEM1").int_at("department_id") == science.id
    expect campus.add_course(science, "CHEM1").status() == 409
    for code in ["chem1", "CHEM 1", ""] { expect campus.add_course(science, code).status() == 400 }
    expect campus.add_course(science, "CHEM2", credits: -1).status() == 400
    expect ann.client.get("/courses").int_at("items.size") == 1
  })
}

test "an offering has one instructor, whom the registrar can replace" {
  with_server(() => {
    science = add_person("science", :department)
    (ivan, iris) = (add_person("ivan", :instructor), add_person("iris", :instructor))
    _ = campus.add_term("FALL", "2027-09-01")
    _ = campus.add_course(science, "CHEM1")

    expect campus.offer("FALL", "CHEM1", science).status() == 400
    expect campus.offer("FALL", "CHEM9", ivan).status() == 404
    expect campus.offer("WINTER", "CHEM1", ivan).status() == 404
    expect campus.offer("FALL", "CHEM1", ivan).status() == 200
    expect campus.offer("FALL", "CHEM1", iris).status() == 200

    offered = ivan.client.get("/terms/FALL/courses")
    expect offered.int_at("items.size") == 1 and offered.int_at("items.0.instructor_id") == iris.id
  })
}

test "only a registrar changes terms and offerings" {
  with_server(() => {
    fall = campus.add_term("FALL", "2027-09-01")
    for role in access.Role.all.filter(role => role is not :registrar) {
      other = add_person(role.name, role).client
      expect other.post("/terms", `{"code":"SPRING","starts_on":"2028-01-10"}`).status() == 403
      expect other.patch("/terms/FALL", `{"is_open":false}`).status() == 403
      expect other.put("/terms/FALL/courses/CHEM1", `{"instructor_id":3}`).status() == 403
    }

    expect registrar().get("/terms").json_at("items") == "[{fall.body}]"
  })
}
