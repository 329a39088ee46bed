// The routes by which a department writes its courses' requirements.
import error
import json { Json }
import sql { Row }
import server/db { Db, Tx }
import server/http
import server/row
import server/verbs { Verbs }
import ./access { Department, Member }
import ./catalog { Code }
import ./rules { Requirement, Rule }

pub fn add_routes(edit router: http.Router<access.Login>) {
  router.query("GET /courses/:course/requirements", list_requirements)
  router.change("PUT /courses/:course/requirements/:name", write_requirement)
  router.change("DELETE /courses/:course/requirements/:name", remove_requirement)
}

const max_per_course = 20

type Name = Text
  where 1 <= it.size <= 64 and it.bytes.all(byte => byte is 'a'..='z' | '0'..='9' | '-')

// A requirement as it's stored and shown, with its rule as JSON.
data Written is Json, Row { id: Int, course: Text, name: Text, rule: json.AsText<json.RawJson> }

fn Written.read_rule(self) -> Rule {
  @rule.value.decode<Rule>() catch _ { panic("only valid rules are stored") }
}

fn in_force(edit tx: Tx, courses: [Text]) -> List<Written> {
  tx.all<Written>("""
    select * from requirement where course = any({courses}) and retired_at is null order by name
    """)
}

// Returns the requirements of each of these courses that has any.
pub fn of_courses(edit tx: Tx, courses: [Text]) -> Map<Text, List<Requirement>> {
  var found = Map<Text, List<Requirement>>()
  for written in in_force(edit tx, courses) {
    requirement = Requirement {
      id: written.id,
      name: written.name,
      rule: Frozen.of(written.read_rule()),
    }

    found.get_or_insert(written.course, []).push(requirement)
  }

  found
}

data Listing is Json { items: List<Written> }

fn list_requirements(_: Member, edit tx: Tx, course: Code) -> Listing {
  _ = catalog.find_course(edit tx, course)
  Listing { items: in_force(edit tx, [course]) }
}

data Wording is Json { rule: Rule }

// A stored rule is never edited. A new wording is a new requirement with a new id, so that a waiver
// of the old one doesn't cover it.
fn write_requirement(
  department: Department,
  edit tx: Tx,
  course: Code,
  name: Name,
  wording: Wording,
) -> Written {
  claim before Db.write {
    any catalog.find_course(_, code) returned found {
      code == course and found.department_id == department.id
    }
  }

  catalog.check_owner(edit tx, department, course)
  check_rule(edit tx, course, wording.rule)

  current = in_force(edit tx, [course])
  if current.first_where(each => each.name == name) is some(earlier) {
    if earlier.read_rule() == wording.rule { return earlier }
    retire(edit tx, course, name)
  } else if current.size >= max_per_course {
    fail error.conflict("A course can have {max_per_course} requirements.", code: "over_quota")
  }

  rule = json.encode_deep(wording.rule) catch _ { panic("a rule of so few parts isn't too deep") }
  row.required(tx.execute_one<Written>("""
    insert into requirement (course, name, rule) values ({course}, {name}, {rule}::text::json)
    returning *
    """))
}

fn remove_requirement(department: Department, edit tx: Tx, course: Code, name: Name) {
  claim before Db.write {
    any catalog.find_course(_, code) returned found {
      code == course and found.department_id == department.id
    }
  }

  catalog.check_owner(edit tx, department, course)
  retire(edit tx, course, name)
}

fn retire(edit tx: Tx, course: Code, name: Name) {
  tx.must_change("""
    update requirement set retired_at = now()
    where course = {course} and name = {name} and retired_at is null
    """)
}

fn check_rule(edit tx: Tx, course: Code, rule: Rule) {
  if rule.flaw(course) is some(flaw) {
    fail match flaw {
      :too_large => bad_rule("has more than {rules.max_parts} parts")
      :empty_group => bad_rule("has an empty group")
      :names_own_course => bad_rule("names its own course")
    }
  }

  named = rule.named_courses()
  known = tx.all<Text>("select code from course where code = any({named})")
  if not named.all(code => known.has(code)) { fail bad_rule("names a course that doesn't exist") }
}

fn bad_rule(take reason: error.Sentence) -> error.Error {
  error.with_field(error.bad_request(reason), "rule")
}
