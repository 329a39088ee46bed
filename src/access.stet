// Who is calling, and which rows they may reach. A statement takes each table that holds people's
// data from one of these functions, so a handler can't forget the rule.

import error
import json { Json }
import keys
import sql { Row }
import server/auth
import server/db { Tx }
import server/http { SignedIn }
import server/tables
import server/verbs
import ./catalog { Code }
import ./states { EnrollmentRow }

// ## Callers

// The library knows a role by its number.
pub type Role = student | instructor | adviser | department | registrar
pub Role is Json
pub Role is Row

// An account, and the stored token that a request came with. The first registrar's isn't stored.
pub type Login { account_id: Int, token_hash: [u8; 32]? }

// Anyone who has an account.
pub check Member {}

pub Member is verbs.Caller<Login> {
  checks = ["any account"]
  fn admit(take by: SignedIn<Login>, _given: (), edit tx: Tx) -> Member {
    claim succeeds == check_token(_, old by.id) returned _

    check_token(edit tx, by.id)
    Member {}
  }
}

pub check Registrar {}

pub Registrar is verbs.Caller<Login> {
  checks = ["registrar"]
  fn admit(take by: SignedIn<Login>, _given: (), edit tx: Tx) -> Registrar {
    claim succeeds == (acts_as(old by, :registrar) and check_token(_, old by.id) returned _)

    check_token(edit tx, by.id)
    _ = id_in_role(by, :registrar)
    Registrar {}
  }
}

// A department's own account, which its courses belong to.
pub check Department { pub id: Int }

pub Department is verbs.Caller<Login> {
  checks = ["department"]
  fn admit(take by: SignedIn<Login>, _given: (), edit tx: Tx) -> Department {
    claim succeeds == (acts_as(old by, :department) and check_token(_, old by.id) returned _)
    claim if succeeds { is_account(old by, :department, result.id) }

    check_token(edit tx, by.id)
    Department { id: id_in_role(by, :department) }
  }
}

data OfferingPath { term: Code, course: Code }

// The instructor of the offering in the path.
pub check Grader { pub id: Int, term: Code, course: Code }

pub Grader is verbs.Caller<Login> {
  checks = ["the offering's instructor"]
  fn admit(take by: SignedIn<Login>, given: OfferingPath, edit tx: Tx) -> Grader {
    claim if succeeds { check_token(_, old by.id) returned _ }
    claim if succeeds {
      result.term == given.term
        and result.course == given.course
        and is_account(old by, :instructor, result.id)
        and any catalog.find_offering(_, term, course) returned offering {
          term == given.term and course == given.course and offering.instructor_id == result.id
        }
    }

    check_token(edit tx, by.id)
    id = id_in_role(by, :instructor)
    if catalog.find_offering(edit tx, given.term, given.course).instructor_id != id {
      fail error.forbidden("That's another instructor's class.")
    }

    Grader { id, term: given.term, course: given.course }
  }
}

data StudentPath { student: Int }

// Someone who may read the file of the student in the path: that student, an adviser or a
// registrar.
pub check Reader { pub student_id: Int }

pub Reader is verbs.Caller<Login> {
  checks = ["the student, an adviser or a registrar"]
  fn admit(take by: SignedIn<Login>, given: StudentPath, edit tx: Tx) -> Reader {
    claim if succeeds { check_token(_, old by.id) returned _ }
    claim if succeeds {
      result.student_id == given.student
        and (is_account(old by, :student, given.student)
          or acts_as(old by, :adviser)
          or acts_as(old by, :registrar))
    }

    claim if is_account(old by, :student, given.student) { succeeds or check_token failed _ }

    check_token(edit tx, by.id)
    check_file(edit tx, by, given.student, staff: [:adviser, :registrar])
    Reader { student_id: given.student }
  }
}

// Someone who may add and drop that student's courses.
pub check Enroller { pub student_id: Int, pub is_registrar: Bool }

pub fn Enroller.as_reader(self) -> Reader {
  claim result.student_id == @student_id

  Reader { student_id: @student_id }
}

pub Enroller is verbs.Caller<Login> {
  checks = ["the student or a registrar"]
  fn admit(take by: SignedIn<Login>, given: StudentPath, edit tx: Tx) -> Enroller {
    claim if succeeds { check_token(_, old by.id) returned _ }
    claim if succeeds {
      result.student_id == given.student
        and result.is_registrar == acts_as(old by, :registrar)
        and (result.is_registrar or is_account(old by, :student, given.student))
    }

    claim if is_account(old by, :student, given.student) { succeeds or check_token failed _ }

    check_token(edit tx, by.id)
    check_file(edit tx, by, given.student, staff: [:registrar])
    Enroller { student_id: given.student, is_registrar: is_in_role(by, :registrar) }
  }
}

// A registrar, changing that student's record.
pub check Recorder { pub student_id: Int }

pub fn Recorder.as_enroller(self) -> Enroller {
  claim result.student_id == @student_id

  Enroller { student_id: @student_id, is_registrar: true }
}

pub Recorder is verbs.Caller<Login> {
  checks = ["registrar"]
  fn admit(take by: SignedIn<Login>, given: StudentPath, edit tx: Tx) -> Recorder {
    claim if succeeds { check_token(_, old by.id) returned _ }
    claim if succeeds {
      result.student_id == given.student and acts_as(old by, :registrar)
    }

    check_token(edit tx, by.id)
    _ = id_in_role(by, :registrar)
    check_file(edit tx, by, given.student, staff: [:registrar])
    Recorder { student_id: given.student }
  }
}

// An adviser, acting for that student.
pub check Adviser { pub id: Int, pub student_id: Int }

pub fn Adviser.as_reader(self) -> Reader {
  claim result.student_id == @student_id

  Reader { student_id: @student_id }
}

pub Adviser is verbs.Caller<Login> {
  checks = ["adviser"]
  fn admit(take by: SignedIn<Login>, given: StudentPath, edit tx: Tx) -> Adviser {
    claim if succeeds { check_token(_, old by.id) returned _ }
    claim if succeeds {
      result.student_id == given.student and is_account(old by, :adviser, result.id)
    }

    check_token(edit tx, by.id)
    id = id_in_role(by, :adviser)
    check_file(edit tx, by, given.student, staff: [:adviser])
    Adviser { id, student_id: given.student }
  }
}

spec fn acts_as(caller: SignedIn<Login>, role: Role) -> Bool { caller.role == Int(role) }

spec fn is_account(caller: SignedIn<Login>, role: Role, id: Int) -> Bool {
  acts_as(caller, role) and caller.id.account_id == id
}

// A file is open to its own student, and to the roles in `staff`.
fn check_file(edit tx: Tx, caller: SignedIn<Login>, student_id: Int, staff: [Role]) {
  if staff.any(role => is_in_role(caller, role)) {
    if not has_role(edit tx, student_id, :student) {
      fail error.not_found("There's no such student.")
    }
  } else if id_in_role(caller, :student) != student_id {
    fail error.forbidden()
  }
}

fn is_in_role(caller: SignedIn<Login>, role: Role) -> Bool { caller.role == Int(role) }

// Roles aren't ranks. A registrar can't do an adviser's job, for example.
fn id_in_role(caller: SignedIn<Login>, role: Role) -> Int {
  if not is_in_role(caller, role) { fail error.forbidden() }
  caller.id.account_id
}

// The first migration adds this account, which is a registrar's.
pub const admin_id = 1

data TokenOwner is Row { id: Int, role: Role }

// The first registrar's token is a setting. Every other is stored, as its hash.
pub fn sign_in(request: http.SignInRequest, admin_token: keys.Key) -> auth.SignIn<Login> {
  proof = auth.verify_key("ADMIN_TOKEN", request.bearer(), admin_token) catch e {
    return auth.key_unavailable(e)
  }

  if proof is not none {
    return auth.by_proof_lookup_with_id(
      proof,
      _ => :found(Login { account_id: admin_id, token_hash: none }, Int(Role.registrar)),
      name_of,
    )
  }

  auth.by_hash_with_id(request.bearer(), find_login, name_of)
}

fn find_login(take hash: [u8; 32]) -> auth.LookupResult<Login> {
  owner = Accounts.whole().find_by_token<TokenOwner>("token_hash", hash) else return :unknown
  :found(Login { account_id: owner.id, token_hash: hash }, Int(owner.role))
}

fn name_of(login: Login) -> Text { "{login.account_id}" }

// `sign_in` runs as soon as a request's headers arrive, and its token may be replaced before its
// body does. So each caller's `admit` calls this, in the handler's own transaction.
fn check_token(edit tx: Tx, login: Login) {
  hash = login.token_hash else return
  if tx.one<Int>("select id from {Accounts.rows()} where token_hash = {hash}") is none {
    fail error.new(401, code: "token_replaced")
  }
}

// ## Tables

pub type Accounts {}

// A role never changes, so the one that `sign_in` read is still right inside a transaction.
Accounts is tables.Shared {
  name = "account"
  fixed = ["role"]
}

pub fn accounts(_: Registrar) -> sql.Writable<Accounts, sql.Everyone> { Accounts.rows() }

pub data Named is Row { id: Int, name: Text }

// For a join with rows that the caller may see.
pub fn names() -> sql.Rows<Named> { "select id, name from {Accounts.rows()}" }

pub fn has_role(edit tx: Tx, id: Int, role: Role) -> Bool {
  tx.one<Role>("select role from {Accounts.rows()} where id = {id}") == role
}

pub type Enrollments {}

Enrollments is tables.Shared {
  name = "enrollment"
  fixed = ["student_id", "term", "course"]
}

pub type Waivers {}

Waivers is tables.Shared {
  name = "waiver"
  fixed = ["student_id", "requirement_id"]
}

pub type Transfers {}

Transfers is tables.Shared {
  name = "transfer"
  fixed = ["student_id", "course"]
}

pub type CorrectedGrades {}

CorrectedGrades is tables.Shared {
  name = "corrected_grade"
  fixed = ["student_id", "enrollment_id", "grade", "posted_at"]
}

// The rows of some students' files.
pub data Cabinet {
  enrollments: sql.Rows<Enrollments>,
  waivers: sql.Rows<Waivers>,
  transfers: sql.Rows<Transfers>,
}

fn cabinet_of(student_ids: [Int]) -> Cabinet {
  Cabinet {
    enrollments: Enrollments.rows().where("student_id = any({student_ids})").read_only(),
    waivers: Waivers.rows().where("student_id = any({student_ids})").read_only(),
    transfers: Transfers.rows().where("student_id = any({student_ids})").read_only(),
  }
}

pub fn file_of(reader: Reader) -> Cabinet { cabinet_of([reader.student_id]) }

pub fn files_of(_: Registrar, student_ids: [Int]) -> Cabinet { cabinet_of(student_ids) }

pub fn enrollments(_: Registrar) -> sql.Rows<Enrollments> { Enrollments.rows().read_only() }

pub fn enrollments_of(enroller: Enroller) -> sql.Writable<Enrollments, sql.Everyone> {
  Enrollments.rows().restrict_to("student_id = {enroller.student_id}")
}

pub fn class_of(grader: Grader) -> sql.Writable<Enrollments, sql.Everyone> {
  Enrollments.rows().where("term = {grader.term} and course = {grader.course}")
}

// Some of the enrollments in a grader's own class.
pub check Roll { pub enrollments: List<EnrollmentRow> }

// Leaves out any of these students who isn't in the class.
pub fn roll_of(edit tx: Tx, grader: Grader, student_ids: [Int]) -> Roll {
  enrollments = tx.all<EnrollmentRow>(
    "select {states.columns} from {class_of(grader)} where student_id = any({student_ids})"
  )
  Roll { enrollments }
}

pub fn waivers_of(adviser: Adviser) -> sql.Writable<Waivers, sql.Everyone> {
  Waivers.rows().restrict_to("student_id = {adviser.student_id}")
}

pub fn transfers_of(recorder: Recorder) -> sql.Writable<Transfers, sql.Everyone> {
  Transfers.rows().restrict_to("student_id = {recorder.student_id}")
}

// ## The history of grades
// package.stet keeps these to history.stet, which explains them.

pub fn corrected_grades(_: Registrar, student_ids: [Int]) -> sql.Rows<CorrectedGrades> {
  CorrectedGrades.rows().where("student_id = any({student_ids})").read_only()
}

pub fn corrected_grades_of(recorder: Recorder) -> sql.Writable<CorrectedGrades, sql.Everyone> {
  CorrectedGrades.rows().restrict_to("student_id = {recorder.student_id}")
}

pub fn corrected_grades_on(roll: Roll) -> sql.Writable<CorrectedGrades, sql.Everyone> {
  ids = roll.enrollments.map(enrollment => enrollment.id).sorted()

  // This means `enrollment_id = any(ids)`, by binary search, since it's tested for each new row.
  CorrectedGrades.rows()
    .restrict_to("enrollment_id = ({ids}::bigint[])[width_bucket(enrollment_id, {ids}::bigint[])]")
}

pub data LatestStamps is Row { graded_at: Moment?, grades_seen_until: Moment? }

// This one row is all that a grader may reach of their students' other classes.
pub fn latest_stamps_on(roll: Roll) -> sql.Rows<LatestStamps> {
  student_ids = roll.enrollments.map(enrollment => enrollment.student_id)
  """
    select max(graded_at) as graded_at, max(grades_seen_until) as grades_seen_until
    from {Enrollments.rows()} where student_id = any({student_ids})
    """
}
