// What the scenes share. They run the real server beside an empty database, on a simulated network
// and clock. That clock starts on 2027-03-01, whatever the real date.
import json { Json }
import keys { FakeKeys }
import sql
import time
import server/db { Schema }
import server/scenarios { Reply, TestClient, as_user, move_clock }
import server/test_db
import ./access { Role }
import ./database
import ./main
import ./rules { Rule, passed, together }

const admin_token: Str = "the admin's token for tests"

// The test database accepts any client, so its password is empty.
pub fn test_keys() -> FakeKeys {
  FakeKeys.with_keys([("DATABASE_URL", "".bytes), ("ADMIN_TOKEN", admin_token.bytes)])
}

pub fn with_server(scene: fn()) { test_db.run(main.main, database.Migrations.steps, scene) }

// Writes to the scene's database, as another program might.
pub fn run_sql(statement: sql.Statement) {
  with db.Pool = db.new_pool(), db.Db = test_db.of_scene() { _ = db.execute(statement) }
}

// The date that's this many days after the one on which a scene starts.
pub fn day(days: Int) -> Text {
  "{time.Date { year: 2027, month: 3, day: 1 }.plus_days(days) else panic("it's a real date")}"
}

// Moves a scene that has just started to the first or the last minute of its day, in UTC.
pub fn move_to_edge_of_day(is_last: Bool) {
  move_clock(if is_last { 14h + 59m } else { -9h })
}

pub data Person { id: Int, client: TestClient }

fn with_token(name: Str, token: Str) -> TestClient {
  as_user(name).with_header("authorization", "Bearer {token}")
}

pub fn registrar() -> TestClient { with_token("admin", admin_token) }

pub fn add_person(name: Str, role: Role) -> Person {
  body = json.object().put("name", name).put("role", role).finish()
  id = registrar().post("/accounts", body).int_at("id")
  token = registrar().post("/accounts/{id}/token", "").text_at("token")
  Person { id, client: with_token(name, token) }
}

pub fn add_term(code: Str, starts_on: Str) -> Reply {
  registrar().post("/terms", json.object().put("code", code).put("starts_on", starts_on).finish())
}

pub fn add_course(department: Person, code: Str, credits: Int = 4) -> Reply {
  course = json.object().put("code", code).put("title", "About {code}").put("credits", credits)
  department.client.post("/courses", course.finish())
}

pub fn offer(term: Str, course: Str, instructor: Person) -> Reply {
  body = json.object().put("instructor_id", instructor.id).finish()
  registrar().put("/terms/{term}/courses/{course}", body)
}

pub fn require_that(department: Person, course: Str, name: Str, rule: Rule) -> Reply {
  text = json.encode_deep(rule) catch _ { panic("no test's rule is that deep") }
  body = "\{\"rule\":{text}}"
  department.client.put("/courses/{course}/requirements/{name}", body)
}

pub data Faculty { science: Person, instructor: Person }

// Adds a course, with the requirement "entry" if it has `needs`, and offers it in these terms.
pub fn teach(staff: Faculty, course: Str, terms: [Str], credits: Int = 4, needs: Rule? = none) {
  _ = add_course(staff.science, course, credits)
  if needs is some(rule) { _ = require_that(staff.science, course, "entry", rule) }
  for term in terms { _ = offer(term, course, staff.instructor) }
}

// Adds a term, and offers each of these courses in it.
pub fn schedule(staff: Faculty, term: Str, starts_on: Str, courses: [Str]) {
  _ = add_term(term, starts_on)
  for course in courses { _ = offer(term, course, staff.instructor) }
}

// The campus that scenes start from. Its courses are worth 4 credits, and one instructor teaches
// them all in FALL, SPRING and SUMMER, which are still to start. A scene that needs another course,
// term or rule adds it.
pub fn with_campus(scene: fn(Faculty)) {
  with_server(() => {
    (science, instructor) = (add_person("science", :department), add_person("ivan", :instructor))
    staff = Faculty { science, instructor }

    // They're added out of order, since only their dates may count.
    _ = add_term("SUMMER", "2028-06-01")
    _ = add_term("FALL", "2027-09-01")
    _ = add_term("SPRING", "2028-01-10")
    for course in ["CHEM1", "CHEM2", "CHEM3", "LAB2", "MATH1"] {
      teach(staff, course, ["FALL", "SPRING", "SUMMER"])
    }

    _ = require_that(science, "CHEM2", "intro", passed("CHEM1", :c))
    _ = require_that(science, "LAB2", "lecture", together("CHEM2"))
    _ = require_that(science, "CHEM3", "sequence", passed("CHEM2", :c))
    scene(staff)
  })
}

// The id of CHEM2's requirement of a C in CHEM1.
pub const intro_id = 1

// That campus, where CHEM2 also needs LAB2 together, so that each needs the other.
pub fn with_required_lab(scene: fn(Faculty)) {
  with_campus(staff => {
    _ = require_that(staff.science, "CHEM2", "lab", together("LAB2"))
    scene(staff)
  })
}

// As in "409 term_closed" or "400 credits". It's just the status if the request was accepted, or if
// the refusal has no code or field.
pub fn outcome(reply: Reply) -> Text {
  status = reply.status()
  detail = if status == 400 { "field" } else { "code" }
  if status < 400 or not reply.body.contains("\"{detail}\":") { return "{status}" }
  "{status} {reply.text_at(detail)}"
}

pub fn enroll_in(student: Person, term: Str, course: Str) -> Reply {
  body = json.object().put("term", term).put("course", course).finish()
  student.client.post("/students/{student.id}/enrollments", body)
}

pub fn enroll_by_registrar(student: Person, term: Str, course: Str) -> Reply {
  enroll_in(Person { ..student, client: registrar() }, term, course)
}

// Each enrollment with its status or its grade, as in "CHEM1 B+, CHEM2 cleared".
pub fn standings(student: Person) -> Text {
  reply = student.client.get("/students/{student.id}/enrollments")
  lines = List.filled_by(reply.int_at("items.size"), i => {
    field = if reply.json_at("items.{i}.grade") == "null" { "status" } else { "grade" }
    "{reply.text_at("items.{i}.course")} {reply.text_at("items.{i}.{field}")}"
  })

  lines.join(", ")
}

// The part of a page of the audit that scenes look at.
data AuditPage is Json { items: List<Finding> }
data Fallen { course: Text }

data Finding {
  student_id: Int,
  student_name: Text,
  course: Text,
  is_lost_to_grades: Bool,
  falls_with: List<Fallen>,
}

fn findings_on(page: Reply) -> List<Finding> {
  (json.decode<AuditPage>(page.body) catch _ { panic("it's a page of the audit") }).items
}

// Who and what is on a page of the audit, as in "ann CHEM2, bo LAB2".
pub fn listed(page: Reply) -> Text {
  findings_on(page).map(each => "{each.student_name} {each.course}").join(", ")
}

// The audit's findings about one student, as in "CHEM2 lost, LAB2 lost with CHEM2, MATH1 not lost".
pub fn findings(student: Person) -> Text {
  found = findings_on(registrar().get("/audit")).filter(each => each.student_id == student.id)
  lines = found.map(each => {
    cause = if each.is_lost_to_grades { "lost" } else { "not lost" }
    "{each.course} {cause}" + each.falls_with.map(other => " with {other.course}").join("")
  })

  lines.join(", ")
}

// The items of a list, as JSON, which the registrar reads one to a page.
pub fn paged(path: Str) -> List<Text> {
  var page = registrar().get("{path}?limit=1"), items = List<Text>()
  if page.json_at("items") == "[]" and not page.contains(`"next":"`) { return [] }
  loop {
    expect page.int_at("items.size") == 1
    items.push(page.json_at("items.0"))
    if not page.contains(`"next":"`) { return items }
    page = registrar().get("{path}?limit=1&after={page.text_at("next")}")
  }
}

// The total, and then each line, as in "4 credits, MATH1 F 0, CHEM1 B+ 4 by transfer".
pub fn transcript(student: Person) -> Text {
  reply = student.client.get("/students/{student.id}/transcript")
  var text = "{reply.int_at("credits")} credits"
  for i in 0..reply.int_at("courses.size") {
    (course, grade) = (reply.text_at("courses.{i}.course"), reply.text_at("courses.{i}.best_grade"))
    text.add(", {course} {grade} {reply.int_at("courses.{i}.credits")}")
    if reply.json_at("courses.{i}.is_transfer") == "true" { text.add(" by transfer") }
  }

  text
}

// A student who takes CHEM1 in the fall, and has registered for CHEM2 and LAB2 in the spring.
pub fn add_chemist(name: Str) -> Person {
  student = add_person(name, :student)
  for (term, course) in [("FALL", "CHEM1"), ("SPRING", "CHEM2"), ("SPRING", "LAB2")] {
    _ = enroll_in(student, term, course)
  }

  student
}

// Adds the courses X0 to X40 to FALL, which is one more than the quota, and registers the student
// for the first `count` of them.
pub fn keep_busy(staff: Faculty, student: Person, count: Int) {
  for i in 0..=40 {
    teach(staff, "X{i}", ["FALL"])
    if i < count { expect enroll_in(student, "FALL", "X{i}").status() == 201 }
  }
}

pub fn post_grade(staff: Faculty, student: Person, term: Str, course: Str, grade: Str) -> Reply {
  mark = json.object().put("student_id", student.id).put("grade", grade).finish()
  staff.instructor.client.post("/terms/{term}/courses/{course}/grades", "\{\"grades\":[{mark}]}")
}

// For the student's first enrollment in the course.
pub fn enrollment_path(student: Person, course: Str) -> Text {
  path = "/students/{student.id}/enrollments"
  reply = student.client.get(path)
  for i in 0..reply.int_at("items.size") {
    if reply.text_at("items.{i}.course") == course {
      return "{path}/{reply.int_at("items.{i}.id")}"
    }
  }

  panic("the student has registered for it")
}

pub fn remove_grade(student: Person, course: Str) -> Reply {
  registrar().delete("{enrollment_path(student, course)}/grade")
}

pub fn withdraw_from(student: Person, course: Str) -> Reply {
  registrar().put("{enrollment_path(student, course)}/withdrawal", "")
}

pub fn reinstate_in(student: Person, course: Str) -> Reply {
  registrar().delete("{enrollment_path(student, course)}/withdrawal")
}

pub fn transfer(
  student: Person,
  course: Str,
  grade: Str,
  finished_on: Str = "2026-06-01",
  institution: Str = "Hill College",
) -> Reply {
  body = json.object().put("course", course).put("grade", grade).put("institution", institution)
  registrar()
    .post("/students/{student.id}/transfers", body.put("finished_on", finished_on).finish())
}

pub fn waive(adviser: Person, student: Person, requirement_id: Int) -> Reply {
  body = json.object().put("requirement_id", requirement_id).put("reason", "Placed out").finish()
  adviser.client.post("/students/{student.id}/waivers", body)
}
