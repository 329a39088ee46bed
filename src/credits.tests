// Scenes in which a department corrects a course's credits.
import json
import keys { KeyChecks }
import tasks
import server/scenarios { Reply }
import ./campus {
  Faculty, Person, add_person, enroll_in, findings, post_grade, registrar, standings, transcript,
  with_campus,
}
import ./access
import ./rules

with scenarios, Keys, KeyChecks = campus.test_keys()

fn set_credits(department: Person, course: Str, credits: Int) -> Reply {
  department.client.patch("/courses/{course}", json.object().put("credits", credits).finish())
}

test "mending a slip in credits changes transcripts, and takes away what the slip had cleared" {
  with_campus(staff => {
    campus.teach(staff, "CAPSTONE", ["SPRING"], needs: rules.credits(30))
    campus.teach(staff, "BIG", ["FALL"], credits: 40)
    (lee, max) = (add_person("lee", :student), add_person("max", :student))
    _ = enroll_in(lee, "FALL", "BIG")
    _ = enroll_in(lee, "SPRING", "CAPSTONE")
    _ = post_grade(staff, lee, "FALL", "BIG", "D")
    _ = campus.transfer(max, "BIG", "B", campus.day(-1))
    expect standings(lee) == "BIG D, CAPSTONE cleared"

    mended = set_credits(staff.science, "BIG", 4)
    expect mended.status() == 200
      and mended.body == `{"code":"BIG","title":"About BIG","credits":4,"department_id":2}`
    expect transcript(lee) == "4 credits, BIG D 4"
    expect transcript(max) == "4 credits, BIG B 4 by transfer"
    expect findings(lee) == "CAPSTONE not lost"
  })
}

// Adds a course that's worth `first`, and sets that to `credits` before the step at `mended_at`. It
// returns what's then shown of a student who transferred it, one who's still taking it, one who
// passed it, and one whose pass was corrected to an F. They've all registered for CAPSTONE.
fn seen_after(
  staff: Faculty,
  course: Str,
  first: Int,
  credits: Int,
  mended_at: Int?,
) -> List<Text> {
  campus.teach(staff, course, ["FALL"], credits: first)
  students = List.filled_by(4, _ => add_person("ann", :student))
  for step in 0..=3 {
    if step == mended_at {
      expect set_credits(staff.science, course, credits).status() == 200
    }

    match step {
      0 => for at, student in students {
        _ = if at == 0 {
          campus.transfer(student, course, "B")
        } else {
          enroll_in(student, "FALL", course)
        }

        _ = enroll_in(student, "SPRING", "CAPSTONE")
      }
      1 => for student in students[2..] { _ = post_grade(staff, student, "FALL", course, "D") }
      2 => _ = post_grade(staff, students[3], "FALL", course, "F")
      else => {}
    }
  }

  students.map(student => {
    "{standings(student)}; {findings(student)}; {transcript(student)}".replace(course, "IT")
  })
}

test "whenever credits are corrected, it's as though they had always been right" {
  set_time_limit(5m)
  (slip, credits) = each((40, 4), (4, 40), (30, 29), (0, 30), (1_000, 0))
  with_campus(staff => {
    campus.teach(staff, "CAPSTONE", ["SPRING"], needs: rules.credits(30))
    expected = seen_after(staff, "RIGHT", credits, credits, mended_at: none)
    for at in 0..=3 {
      expect seen_after(staff, "WRONG{at}", slip, credits, mended_at: at) == expected
    }
  })
}

test "what a course falls with follows the corrected credits" {
  with_campus(staff => {
    gil = add_person("gil", :student)
    for (course, credits) in [("ONE", 1), ("THREE", 3), ("FOUR", 4)] {
      campus.teach(staff, course, ["FALL"], credits, needs: rules.passed("MATH1"))
      _ = enroll_in(gil, "FALL", course)
    }

    campus.teach(staff, "SEMINAR", ["SPRING"], needs: rules.credits(7))
    _ = enroll_in(gil, "SPRING", "SEMINAR")
    blocked = "FOUR not lost, ONE not lost, THREE not lost, SEMINAR not lost"
    expect findings(gil) == "{blocked} with FOUR with ONE with THREE"
    _ = set_credits(staff.science, "ONE", 0)
    expect findings(gil) == "{blocked} with FOUR with THREE"
    _ = set_credits(staff.science, "FOUR", 3)
    expect findings(gil) == blocked
  })
}

test "correcting credits changes no requirement or waiver" {
  with_campus(staff => {
    ann = campus.add_chemist("ann")
    _ = campus.waive(add_person("ada", :adviser), ann, campus.intro_id)
    paths = ["/courses/CHEM2/requirements"[..], "/students/{ann.id}/waivers"]
    before = paths.map(path => ann.client.get(path).body)
    for course in ["CHEM1", "CHEM2"] {
      expect set_credits(staff.science, course, 3).status() == 200
    }

    expect paths.map(path => ann.client.get(path).body) == before
    expect standings(ann) == "CHEM1 cleared, CHEM2 cleared, LAB2 cleared"
  })
}

test "a registration that races a correction of credits is always caught" {
  with_campus(staff => {
    campus.teach(staff, "CAPSTONE", ["SPRING"], needs: rules.credits(30))
    ann = add_person("ann", :student)
    _ = set_credits(staff.science, "CHEM1", 40)
    _ = campus.transfer(ann, "CHEM1", "B")
    statuses = simulate(only: [], () => tasks.map_index(2, i => {
      if i == 0 { return enroll_in(ann, "SPRING", "CAPSTONE").status() }
      set_credits(staff.science, "CHEM1", 4).status()
    }))

    expect statuses == [201, 200] and findings(ann) == "CAPSTONE not lost"
  })
}

test "only a course's department sets its credits, and within a new course's limits" {
  with_campus(staff => {
    before = registrar().get("/courses").body
    for role in access.Role.all {
      expect set_credits(add_person(role.name, role), "CHEM1", 3).status() == 403
    }

    for credits in [-1, 1_001] {
      expect campus.outcome(set_credits(staff.science, "CHEM1", credits)) == "400 credits"
    }

    for body in ["\{}", `{"credits":null}`, `{"credits":3.5}`, `{"credits":3,"title":"New"}`] {
      expect staff.science.client.patch("/courses/CHEM1", body).status() == 400
    }

    expect set_credits(staff.science, "NOPE", 3).status() == 404
    expect registrar().get("/courses").body == before

    for credits in [0, 1_000, 4, 4] {
      expect set_credits(staff.science, "CHEM1", credits).int_at("credits") == credits
    }

    expect registrar().get("/courses").body == before
  })
}
