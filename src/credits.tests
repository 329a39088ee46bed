// Scenes in which a department corrects a course's credits.
import json
import keys { KeyChecks }
import server/scenarios { Reply }
import ./campus { Person, add_person, enroll_in, findings, post_grade, registrar, standings }
import ./campus { transcript, with_old_campus }
import ./access

with scenarios, Keys, KeyChecks = campus.test_keys()

fn set_credits(department: Person, course: Str, credits: Int) -> Reply {
  department.client.patch("/courses/{course}", json.object().put("credits", credits).finish())
}

test "mending a slip in credits changes transcripts, and takes away what the slip had cleared" {
  with_old_campus(staff => {
    _ = campus.add_course(staff.science, "BIG", credits: 40)
    _ = campus.offer("FALL", "BIG", staff.instructor)
    (lee, max) = (add_person("lee", :student), add_person("max", :student))
    _ = enroll_in(lee, "FALL", "BIG")
    _ = enroll_in(lee, "SPRING", "SEMINAR")
    _ = post_grade(staff, lee, "FALL", "BIG", "D")
    _ = campus.transfer(max, "BIG", "B", campus.day(-1))
    expect standings(lee) == "BIG D, SEMINAR cleared"

    mended = set_credits(staff.science, "BIG", 4)
    expect mended.status() == 200
      and mended.body == `{"code":"BIG","title":"About BIG","credits":4,"department_id":2}`
    expect transcript(lee) == "4 credits, BIG D 4"
    expect transcript(max) == "4 credits, BIG B 4 by transfer"
    expect findings(lee) == "SEMINAR not lost"
  })
}

test "only a course's department sets its credits, and within a new course's limits" {
  with_old_campus(staff => {
    before = registrar().get("/courses").body
    for role in access.Role.all {
      expect set_credits(add_person(role.name, role), "CHEM1", 3).status() == 403
    }

    for credits in [-1, 1_001] {
      expect campus.outcome(set_credits(staff.science, "CHEM1", credits)) == "400 credits"
    }

    for body in ["\{}", `{"credits":null}`, `{"credits":3.5}`, `{"credits":3,"title":"New"}`] {
      expect staff.science.client.patch("/courses/CHEM1", body).status() == 400
    }

    expect set_credits(staff.science, "NOPE", 3).status() == 404
    expect registrar().get("/courses").body == before

    for credits in [0, 1_000, 4, 4] {
      expect set_credits(staff.science, "CHEM1", credits).int_at("credits") == credits
    }

    expect registrar().get("/courses").body == before
  })
}
