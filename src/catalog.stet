// What is taught, and when. Departments add courses. The registrar adds terms, and offers a course
// in a term by giving it an instructor. Anyone who is signed in may read all of it.
import error
import json { Json }
import sql { Row }
import time { Date }
import server/db { Db, Page, Tx }
import server/http { Created }
import server/owned
import server/row
import server/verbs { Verbs }
import ./access { Department, Member, Registrar }

pub fn add_routes(edit router: http.Router<access.Login>) {
  router.read("GET /terms", list_terms)
  router.change("POST /terms", add_term)
  router.change("PATCH /terms/:term", set_registration)
  router.read("GET /courses", list_courses)
  router.change("POST /courses", add_course)
  router.change("PATCH /courses/:course", correct_credits)
  router.query("GET /terms/:term/courses", list_offerings)
  router.change("PUT /terms/:term/courses/:course", offer)
}

// Names a term or a course. It has no lower case, so that there's only one way to spell each.
pub type Code = Text
  where 1 <= it.size <= 32 and it.bytes.all(byte => byte is 'A'..='Z' | '0'..='9' | '-'),
    "must be 1 to 32 capital letters, digits and hyphens"

pub type Paging = owned.Wanted<200>

// ## Terms

// Terms follow one another in the order of `starts_on`. While one `is_open`, students drop its
// courses themselves, and add them unless it's too late.
pub data Term is Json, Row { code: Code, starts_on: Date, is_open: Bool = true }
data Registration is Json { is_open: Bool }

pub fn find_term(edit tx: Tx, code: Code) -> Term {
  tx.one<Term>("select * from term where code = {code}")
    else fail error.not_found("There's no such term.")
}

fn list_terms(_: Member, paging: Paging) -> Page<Term> {
  terms: sql.Rows<Term> = "select * from term"
  db.page<Term>(terms, "starts_on", paging.page())
}

fn add_term(_: Registrar, edit tx: Tx, new: Term) -> Created<Term> {
  added = tx.execute_one<Term>("""
    insert into term (code, starts_on, is_open) values ({new.code}, {new.starts_on}, {new.is_open})
    on conflict do nothing returning *
    """)
    else fail error.conflict("Another term has that code or start.", code: "term_exists")
  Created(added)
}

fn set_registration(_: Registrar, edit tx: Tx, term: Code, wanted: Registration) -> Term {
  error.found(
    tx.execute_one<Term>(
      "update term set is_open = {wanted.is_open} where code = {term} returning *"
    )
  )
}

// ## Courses

type Title = Text where 1 <= it.char_count() <= 200
pub type Credits = Int where 0 <= it <= 1_000

pub data Course is Json, Row { code: Code, title: Title, credits: Credits, department_id: Int }
data NewCourse is Json { code: Code, title: Title, credits: Credits }
data Worth is Json { credits: Credits }

pub fn find_course(edit tx: Tx, code: Code) -> Course {
  tx.one<Course>("select * from course where code = {code}")
    else fail error.not_found("There's no such course.")
}

pub fn check_owner(edit tx: Tx, department: Department, course: Code) {
  if find_course(edit tx, course).department_id != department.id {
    fail error.forbidden("That's another department's course.")
  }
}

fn list_courses(_: Member, paging: Paging) -> Page<Course> {
  courses: sql.Rows<Course> = "select * from course"
  db.page<Course>(courses, "code", paging.page())
}

fn add_course(department: Department, edit tx: Tx, new: NewCourse) -> Created<Course> {
  added = tx.execute_one<Course>("""
    insert into course (code, title, credits, department_id)
    values ({new.code}, {new.title}, {new.credits}, {department.id})
    on conflict do nothing returning *
    """)
    else fail error.conflict("Another course has that code.", code: "course_exists")
  Created(added)
}

// Attempts and transfers keep no credits of their own, so this applies to all of them at once.
fn correct_credits(department: Department, edit tx: Tx, course: Code, wanted: Worth) -> Course {
  claim before Db.write {
    any find_course(_, code) returned found {
      code == course and found.department_id == department.id
    }
  }

  check_owner(edit tx, department, course)
  row.required(
    tx.execute_one<Course>(
      "update course set credits = {wanted.credits} where code = {course} returning *"
    )
  )
}

// ## Offerings

pub data Offering is Json, Row { term: Code, course: Code, instructor_id: Int }
data Staffing is Json { instructor_id: Int }

pub fn find_offering(edit tx: Tx, term: Code, course: Code) -> Offering {
  tx.one<Offering>("select * from offering where term = {term} and course = {course}")
    else fail error.not_found("That course isn't offered in that term.")
}

fn list_offerings(_: Member, edit tx: Tx, term: Code, paging: Paging) -> Page<Offering> {
  _ = find_term(edit tx, term)
  offerings: sql.Rows<Offering> = "select * from offering where term = {term}"
  tx.page<Offering>(offerings, "course", paging.page())
}

// If the course is already offered in the term, this changes its instructor.
fn offer(_: Registrar, edit tx: Tx, term: Code, course: Code, staffing: Staffing) -> Offering {
  _ = find_term(edit tx, term)
  _ = find_course(edit tx, course)
  instructor_id = staffing.instructor_id
  if not access.has_role(edit tx, instructor_id, :instructor) {
    fail error.with_field(error.bad_request("isn't an instructor"), "instructor_id")
  }

  tx.execute("""
    insert into offering (term, course, instructor_id) values ({term}, {course}, {instructor_id})
    on conflict (term, course) do update set instructor_id = excluded.instructor_id
    """)
  Offering { term, course, instructor_id }
}
