import keys { KeyChecks }
import tasks
import server/scenarios { Reply, anonymous }
import ./campus { Person, add_person, outcome, registrar, with_server }

with scenarios, Keys, KeyChecks = campus.test_keys()

test "only a registrar adds accounts and hands out tokens" {
  with_server(() => {
    for role in Role.all {
      person = add_person(role.name, role)
      added = person.client.post("/accounts", `{"name":"eve","role":"registrar"}`)
      expect added.status() == if role is :registrar { 201 } else { 403 }
      issued = person.client.post("/accounts/2/token", "")
      expect issued.status() == if role is :registrar { 201 } else { 403 }
    }

    expect anonymous().get("/accounts").status() == 401
  })
}

test "a new token ends the last one" {
  with_server(() => {
    rita = add_person("rita", :registrar)
    expect rita.client.get("/accounts").text_at("items.1.name") == "rita"
    expect registrar().post("/accounts/{rita.id}/token", "").status() == 201
    expect rita.client.get("/accounts").status() == 401
    expect registrar().post("/accounts/99/token", "").status() == 404
  })
}

// Sends a request so slowly that the sender's token is replaced before its body has arrived.
fn send_across_replacement(sender: Person, method: Str, path: Str, body: Str) -> Reply {
  replies = tasks.map_index(2, i => {
    if i == 0 {
      return sender.client.with_slow_body(2s).call(method, path, body)
    }

    _ = tasks.sleep(1s)
    registrar().post("/accounts/{sender.id}/token", "")
  })

  expect replies[1].status() == 201
  replies[0]
}

test "a stolen token that has been replaced can't get itself another" {
  with_server(() => {
    rita = add_person("rita", :registrar)
    expect send_across_replacement(rita, "POST", "/accounts/{rita.id}/token", `{}`).status() == 401
  })
}

test "a token that's replaced while a request is arriving is refused, whoever's it is" {
  campus.with_campus(staff => {
    ann = campus.add_chemist("ann")
    (ada, rita) = (add_person("ada", :adviser), add_person("rita", :registrar))
    file = "/students/{ann.id}"
    sheet = "\{\"grades\":[\{\"student_id\":{ann.id},\"grade\":\"F\"}]}"
    requests: List<(Person, Text, Text, Text)> = [
      (rita, "POST", "/accounts", `{"name":"eve","role":"registrar"}`),
      (rita, "GET", "/accounts", `{}`),
      (rita, "GET", "/audit", `{}`),
      (rita, "DELETE", "{file}/enrollments/1", `{}`),
      (rita, "PUT", "{file}/enrollments/1/withdrawal", `{}`),
      (staff.science, "DELETE", "/courses/CHEM2/requirements/intro", `{}`),
      (staff.instructor, "POST", "/terms/FALL/courses/CHEM1/grades", sheet),
      (ada, "POST", "{file}/waivers", `{"requirement_id":1,"reason":"None"}`),
      (ada, "GET", "{file}/transcript", `{}`),
      (ann, "POST", "{file}/enrollments", `{"term":"FALL","course":"MATH1"}`),
      (ann, "GET", "/courses", `{}`),
    ]

    (sender, method, path, body) = requests[each(0..requests.size)]
    before = registrar().get("{file}/enrollments").body
    expect send_across_replacement(sender, method, path, body).status() == 401
    expect registrar().get("{file}/enrollments").body == before
  })
}

test "the first registrar's token is a setting, so the route doesn't pretend to replace it" {
  with_server(() => {
    expect outcome(registrar().post("/accounts/1/token", "")) == "409 token_is_a_setting"
    expect registrar().get("/accounts").status() == 200
  })
}
