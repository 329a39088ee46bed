// The tables.
import server/db
import server/db_rules

pub type Migrations {}

// At startup the server runs any of these that it hasn't run before. To change a table, add a step
// at the end, and never edit one that has run.
pub Migrations is db.Schema {
  steps = [
    // Another app has another id, so neither starts on the other's database.
    db.app_id("52a1e71787970a0d"),
    db.step(
      "create_account",
      """
        create table account (
          id bigserial primary key,
          name text not null,
          role text not null,
          token_hash bytea unique);
        insert into account (name, role) values ('admin', 'registrar')
        """,
    ),
    db.step(
      "create_catalog",
      """
        create table term (
          code text primary key,
          starts_on date not null unique,
          is_open boolean not null);
        create table course (
          code text primary key,
          title text not null,
          credits integer not null check (credits >= 0),
          department_id bigint not null references account);
        create table offering (
          term text not null references term,
          course text not null references course,
          instructor_id bigint not null references account,
          primary key (term, course))
        """,
    ),
    db.step(
      "create_requirement",
      """
        create table requirement (
          id bigserial primary key,
          course text not null references course,
          name text not null,
          rule json not null,
          retired_at timestamptz);
        create unique index requirement_in_force on requirement (course, name)
          where retired_at is null
        """,
    ),
    db.step(
      "create_enrollment",
      """
        create table enrollment (
          id bigserial primary key,
          student_id bigint not null references account,
          term text not null,
          course text not null,
          grade text,
          registered_at timestamptz not null default now(),
          foreign key (term, course) references offering,
          constraint enrolled_once unique (student_id, term, course));
        create index enrollment_by_offering on enrollment (term, course, student_id)
        """,
    ),
    db.step(
      "record_grading",
      """
        alter table enrollment
          add graded_at timestamptz,
          add graded_by bigint references account,
          add constraint grade_is_signed check (num_nulls(grade, graded_at, graded_by) in (0, 3))
        """,
    ),
    db_rules.on_delete(
      "grade_is_kept",
      "enrollment",
      "old.grade is null",
      message: "A course that has its grade can't be dropped.",
    ),
    db.step(
      "create_waiver",
      """
        create table waiver (
          id bigserial primary key,
          student_id bigint not null references account,
          requirement_id bigint not null references requirement,
          adviser_id bigint not null references account,
          reason text not null,
          granted_at timestamptz not null default now(),
          constraint waived_once unique (student_id, requirement_id))
        """,
    ),
    db.step(
      "index_unfinished",
      "create index enrollment_unfinished on enrollment (student_id, term) where grade is null",
    ),
    db.step(
      "create_corrected_grade",
      """
        create table corrected_grade (
          student_id bigint not null references account,
          enrollment_id bigint not null references enrollment,
          grade text not null,
          posted_at timestamptz not null,
          corrected_at timestamptz not null default now(),
          primary key (enrollment_id, grade));
        create index corrected_grade_by_student on corrected_grade (student_id)
        """,
    ),
    db.step("record_grades_seen", "alter table enrollment add grades_seen_until timestamptz"),
    // A waiver names a requirement by its id, so an edit would make it cover another rule.
    db_rules.on_update(
      "requirement_is_only_retired",
      "requirement",
      """
        old.retired_at is null and new.course = old.course and new.name = old.name
          and new.rule::text = old.rule::text
        """,
    ),
    // The first registrar's token is a setting, and a stored one would outlast a change of it.
    db.step(
      "one_token_each",
      """
        update account set token_hash = null where id = 1;
        alter table account add constraint one_token_each check (id <> 1 or token_hash is null)
        """,
    ),
    // A withdrawal is stored as the grade W, which no instructor has posted.
    db.step(
      "allow_withdrawals",
      """
        alter table enrollment
          drop constraint grade_is_signed,
          add constraint grade_is_signed
            check (num_nulls(nullif(grade, 'W'), graded_at, graded_by) in (0, 3))
        """,
    ),
    db_rules.on_update(
      "withdrawn_or_graded",
      "enrollment",
      "old.grade is null or new.grade is null or (old.grade = 'W') = (new.grade = 'W')",
    ),
    db.step(
      "create_transfer",
      """
        create table transfer (
          id bigserial primary key,
          student_id bigint not null references account,
          course text not null references course,
          grade text not null,
          institution text not null,
          finished_on date not null,
          constraint transferred_once unique (student_id, course))
        """,
    ),
  ]
}
