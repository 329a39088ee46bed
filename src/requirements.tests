import keys { KeyChecks }
import tasks
import server/scenarios
import ./campus { Person, add_person, outcome, require_that, with_server }
import ./rules { all_of, any_of, credits, passed, together }

with scenarios, Keys, KeyChecks = campus.test_keys()

fn with_courses(scene: fn(Person)) {
  with_server(() => {
    science = add_person("science", :department)
    for code in ["CHEM1", "CHEM2", "LAB2"] { _ = campus.add_course(science, code) }
    scene(science)
  })
}

test "a nested requirement is saved, replaced and removed" {
  with_courses(science => {
    path = "/courses/CHEM2/requirements"
    rule = all_of([any_of([passed("CHEM1", :c), credits(60)]), together("LAB2")])
    id = require_that(science, "CHEM2", "basics", rule).int_at("id")
    expect science.client.get(path).json_at("items.0.rule") == json.encode_deep(rule)

    // The same wording is still the same requirement, and another is a new one.
    expect require_that(science, "CHEM2", "basics", rule).int_at("id") == id
    expect require_that(science, "CHEM2", "basics", passed("CHEM1")).int_at("id") != id
    expect science.client.get(path).int_at("items.size") == 1

    expect science.client.delete("{path}/basics").status() == 204
    expect science.client.delete("{path}/basics").status() == 404
    expect science.client.get(path).int_at("items.size") == 0
  })
}

test "only a course's own department changes its requirements" {
  with_courses(science => {
    saved = require_that(science, "CHEM2", "basics", passed("CHEM1"))
    conditions: List<Rule> = [credits(0), passed("LAB2"), together("LAB2")]
    for role in access.Role.all {
      other = add_person(role.name, role)
      for rule in [all_of(conditions), any_of(conditions)] + conditions {
        expect require_that(other, "CHEM2", "basics", rule).status() == 403
      }

      expect other.client.delete("/courses/CHEM2/requirements/basics").status() == 403
    }

    expect science.client.get("/courses/CHEM2/requirements").json_at("items") == "[{saved.body}]"
  })
}

test "a rule that makes no sense is refused" {
  with_courses(science => {
    too_large = all_of(List.filled(rules.max_parts, passed("CHEM1")))
    for rule in [any_of([]), together("CHEM2"), all_of([passed("CHEM9")]), too_large] {
      expect outcome(require_that(science, "CHEM2", "basics", rule)) == "400 rule"
    }

    // If this were skipped, a D would do where the department meant a B.
    misspelled = `{"rule":{"type":"course","course":"CHEM1","min_grad":"B"}}`
    expect science.client.put("/courses/CHEM2/requirements/basics", misspelled).status() == 400
    expect require_that(science, "CHEM9", "basics", passed("CHEM1")).status() == 404
  })
}

test "the deepest rule reads back" {
  with_courses(science => {
    var rule = passed("CHEM1")
    for _ in 1..rules.max_parts { rule = all_of([rule]) }
    expect require_that(science, "CHEM2", "deep", rule).status() == 200
    expect science.client.get("/courses/CHEM2/requirements").status() == 200
  })
}

test "writes at the same time can't take a course past its quota" {
  with_courses(science => {
    for i in 1..max_per_course { _ = require_that(science, "CHEM2", "r{i}", credits(i)) }
    statuses = tasks.map_index(3, i => require_that(science, "CHEM2", "s{i}", credits(1)).status())
    expect statuses.sorted() == [200, 409, 409]
    expect require_that(science, "CHEM2", "r1", credits(99)).status() == 200
  })
}

test "a minimum of P is refused" {
  campus.with_campus(staff => {
    body = `{"rule":{"type":"course","course":"CHEM1","min_grade":"P"}}`
    expect outcome(staff.science.client.put("/courses/MATH1/requirements/intro", body))
      == "400 rule.min_grade"
  })
}
