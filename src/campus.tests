// What the scenes share. They run the real server beside an empty database, on a simulated network
// and clock.
import json
import keys { FakeKeys }
import server/db { Schema }
import server/scenarios { Reply, TestClient, as_user }
import server/test_db
import ./access { Role }
import ./database
import ./main
import ./rules { Rule }

const admin_token: Str = "the admin's token for tests"

// The test database accepts any client, so its password is empty.
pub fn test_keys() -> FakeKeys {
  FakeKeys.with_keys([("DATABASE_URL", "".bytes), ("ADMIN_TOKEN", admin_token.bytes)])
}

pub fn with_server(scene: fn()) { test_db.run(main.main, database.Migrations.steps, scene) }

pub data Person { id: Int, client: TestClient }

fn with_token(name: Str, token: Str) -> TestClient {
  as_user(name).with_header("authorization", "Bearer {token}")
}

pub fn registrar() -> TestClient { with_token("admin", admin_token) }

pub fn add_person(name: Str, role: Role) -> Person {
  body = json.object().put("name", name).put("role", role).finish()
  id = registrar().post("/accounts", body).int_at("id")
  token = registrar().post("/accounts/{id}/token", "").text_at("token")
  Person { id, client: with_token(name, token) }
}

pub fn add_term(code: Str, starts_on: Str) -> Reply {
  registrar().post("/terms", json.object().put("code", code).put("starts_on", starts_on).finish())
}

pub fn add_course(department: Person, code: Str, credits: Int = 4) -> Reply {
  course = json.object().put("code", code).put("title", "About {code}").put("credits", credits)
  department.client.post("/courses", course.finish())
}

pub fn offer(term: Str, course: Str, instructor: Person) -> Reply {
  body = json.object().put("instructor_id", instructor.id).finish()
  registrar().put("/terms/{term}/courses/{course}", body)
}

pub fn require_that(department: Person, course: Str, name: Str, rule: Rule) -> Reply {
  body = "\{\"rule\":{json.encode_deep(rule)}}"
  department.client.put("/courses/{course}/requirements/{name}", body)
}
