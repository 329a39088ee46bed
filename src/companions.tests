// Scenes of companions that have a minimum grade.
import keys { KeyChecks }
import server/scenarios
import ./campus {
  Faculty, Person, add_person, enroll_in, findings, outcome, post_grade, require_that, standings,
  transcript,
}
import ./rules { passed, together }

with scenarios, Keys, KeyChecks = campus.test_keys()

// The ids of the requirements of NURS1 and SIM1.
const clinical_id = 4
const theory_id = 5

// The campus, with these courses added.
fn with_nursing_courses(scene: fn(Faculty)) {
  campus.with_campus(staff => {
    for course in ["CLIN1", "NURS1", "SIM1", "ICU1", "NURS2"] {
      campus.teach(staff, course, ["FALL", "SPRING"])
    }

    _ = require_that(staff.science, "NURS1", "clinical", together("CLIN1", :c))
    _ = require_that(staff.science, "SIM1", "theory", together("NURS1"))
    _ = require_that(staff.science, "ICU1", "clinical", together("CLIN1", :c_plus))
    _ = require_that(staff.science, "NURS2", "sequence", passed("NURS1", :c))
    scene(staff)
  })
}

// A student who has registered for these courses in the fall.
fn add_student(name: Str, courses: [Str]) -> Person {
  student = add_person(name, :student)
  for course in courses { _ = enroll_in(student, "FALL", course) }
  student
}

fn add_nurse(name: Str) -> Person {
  student = add_student(name, ["CLIN1", "NURS1", "SIM1"])
  _ = enroll_in(student, "SPRING", "NURS2")
  student
}

test "a minimum blocks nobody before the companion's grade, and a good one clears them" {
  with_nursing_courses(staff => {
    ann = add_nurse("ann")
    expect standings(ann) == "CLIN1 cleared, NURS1 provisional, SIM1 provisional, NURS2 provisional"
    expect findings(ann) == ""

    _ = post_grade(staff, ann, "FALL", "CLIN1", "C")
    expect standings(ann) == "CLIN1 C, NURS1 cleared, SIM1 cleared, NURS2 provisional"
    expect findings(ann) == ""
  })
}

test "a companion's low grade brings down all that relies on it, until it's corrected" {
  with_nursing_courses(staff => {
    bo = add_nurse("bo")
    _ = post_grade(staff, bo, "FALL", "CLIN1", "C-")
    expect findings(bo) == "NURS1 lost, SIM1 lost with NURS1, NURS2 lost with NURS1"

    _ = post_grade(staff, bo, "FALL", "CLIN1", "B")
    expect standings(bo) == "CLIN1 B, NURS1 cleared, SIM1 cleared, NURS2 provisional"
    expect findings(bo) == ""
  })
}

test "a companion's P meets a minimum of C but not C+, and its NP meets neither" {
  with_nursing_courses(staff => {
    cy = add_student("cy", ["CLIN1", "NURS1", "ICU1"])
    _ = post_grade(staff, cy, "FALL", "CLIN1", "P")
    expect standings(cy) == "CLIN1 P, ICU1 blocked, NURS1 cleared"
    expect findings(cy) == "ICU1 lost"

    _ = post_grade(staff, cy, "FALL", "CLIN1", "NP")
    expect standings(cy) == "CLIN1 NP, ICU1 blocked, NURS1 blocked"
    expect findings(cy) == "ICU1 lost, NURS1 lost"
  })
}

test "an earlier pass or a transfer doesn't make up for a companion's low grade" {
  with_nursing_courses(staff => {
    di = add_student("di", ["CLIN1"])
    _ = post_grade(staff, di, "FALL", "CLIN1", "A")
    for course in ["CLIN1", "NURS1"] { _ = enroll_in(di, "SPRING", course) }
    _ = post_grade(staff, di, "SPRING", "CLIN1", "D")
    expect standings(di) == "CLIN1 A, CLIN1 D, NURS1 blocked" and findings(di) == "NURS1 lost"
    expect transcript(di) == "4 credits, CLIN1 A 4"

    expect campus.transfer(di, "CLIN1", "A+").status() == 201
    expect findings(di) == "NURS1 lost"
  })
}

test "a registration after the companion's low grade is saved as blocked, and can be waived" {
  with_nursing_courses(staff => {
    ed = add_student("ed", ["CLIN1"])
    _ = post_grade(staff, ed, "FALL", "CLIN1", "D")
    added = enroll_in(ed, "FALL", "NURS1")
    expect added.status() == 201 and added.text_at("status") == "blocked"
    expect findings(ed) == "NURS1 not lost"

    _ = campus.waive(add_person("ada", :adviser), ed, clinical_id)
    expect standings(ed) == "CLIN1 D, NURS1 cleared"
  })
}

test "a companion's correction is blamed only if an earlier grade would have done" {
  // Ed registers for NURS1 after the first grades, and before the rest.
  (before, after, is_lost) = each(
    ("B", "D", true),
    ("B", "D F", true),
    ("D", "F", false),
    ("D", "B D+", true),
    ("B D", "F", false),
    ("P", "C-", true),
    ("C-", "NP", false),
  )

  with_nursing_courses(staff => {
    ed = add_student("ed", ["CLIN1"])
    for grade in before.words() { _ = post_grade(staff, ed, "FALL", "CLIN1", grade) }
    _ = enroll_in(ed, "FALL", "NURS1")
    for grade in after.words() { _ = post_grade(staff, ed, "FALL", "CLIN1", grade) }
    expect findings(ed) == if is_lost { "NURS1 lost" } else { "NURS1 not lost" }
  })
}

test "an enrollment's own grade counts, whatever its companion got" {
  with_nursing_courses(staff => {
    (flo, gil) = (add_nurse("flo"), add_nurse("gil"))
    for student in [flo, gil] { _ = post_grade(staff, student, "FALL", "CLIN1", "F") }
    _ = post_grade(staff, flo, "FALL", "NURS1", "F")
    expect standings(flo) == "CLIN1 F, NURS1 F, SIM1 cleared, NURS2 blocked"

    _ = post_grade(staff, gil, "FALL", "NURS1", "B")
    expect standings(gil) == "CLIN1 F, NURS1 B, SIM1 cleared, NURS2 cleared"
    expect transcript(gil) == "4 credits, CLIN1 F 0, NURS1 B 4"
  })
}

test "a withdrawal from a companion with a minimum isn't blamed on grades" {
  with_nursing_courses(_ => {
    hal = add_student("hal", ["CLIN1", "NURS1"])
    _ = campus.withdraw_from(hal, "CLIN1")
    expect standings(hal) == "CLIN1 W, NURS1 blocked" and findings(hal) == "NURS1 not lost"
  })
}

test "a companion's rule keeps its id and its waivers until its minimum is reworded" {
  with_nursing_courses(staff => {
    ida = add_student("ida", ["SIM1"])
    _ = campus.waive(add_person("ada", :adviser), ida, theory_id)
    same = require_that(staff.science, "SIM1", "theory", together("NURS1"))
    expect same.int_at("id") == theory_id and standings(ida) == "SIM1 cleared"
    expect same.json_at("rule") == `{"type":"together","course":"NURS1"}`

    added = require_that(staff.science, "SIM1", "theory", together("NURS1", :d_minus))
    expect added.int_at("id") != theory_id and standings(ida) == "SIM1 blocked"
    expect ida.client.get("/courses/SIM1/requirements").json_at("items.0.rule")
      == `{"type":"together","course":"NURS1","min_grade":"D-"}`

    // So is changing it, or removing it, which doesn't bring back the first rule's waiver.
    changed = require_that(staff.science, "SIM1", "theory", together("NURS1", :c))
    removed = require_that(staff.science, "SIM1", "theory", together("NURS1"))
    expect added.int_at("id") < changed.int_at("id") < removed.int_at("id")
    expect standings(ida) == "SIM1 blocked"
  })
}

test "a companion's minimum is refused unless it's a passing letter, at any depth" {
  with_nursing_courses(staff => {
    for grade in [`"F"`, `"NP"`, `"P"`, `"W"`, `"Z"`, `""`, "null"] {
      rule = "\{\"type\":\"together\",\"course\":\"NURS1\",\"min_grade\":{grade}}"
      nested = "\{\"type\":\"any_of\",\"rules\":[{rule}]}"
      for (sent, field) in [(rule, "rule.min_grade"), (nested, "rule.rules[0].min_grade")] {
        body = "\{\"rule\":{sent}}"
        expect outcome(staff.science.client.put("/courses/SIM1/requirements/theory", body))
          == "400 {field}"
      }
    }
  })
}

test "a companion's rule that an earlier release stored still has no minimum" {
  with_nursing_courses(staff => {
    _ = staff.science.client.delete("/courses/NURS1/requirements/clinical")
    stored = `{"type":"together","course":"CLIN1"}`
    campus.run_sql("""
      insert into requirement (id, course, name, rule)
      values (99, 'NURS1', 'clinical', {stored}::text::json)
      """)

    jo = add_student("jo", ["CLIN1", "NURS1"])
    expect standings(jo) == "CLIN1 cleared, NURS1 cleared"
    _ = post_grade(staff, jo, "FALL", "CLIN1", "F")
    expect standings(jo) == "CLIN1 F, NURS1 cleared"
    expect require_that(staff.science, "NURS1", "clinical", together("CLIN1")).int_at("id") == 99
  })
}
