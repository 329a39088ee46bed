# Course Prerequisite Audit

A registration service on Postgres. It tests each enrollment against its course's nested
prerequisites, and gives the registrar a list of those that no longer stand once grades arrive.

| An unfinished enrollment is | If its requirements are |
|-|-|
| `cleared` | Met by posted grades, waivers and companions that are themselves cleared |
| `provisional` | Met only if an earlier term's unfinished courses go well |
| `blocked` | Not met however those courses go |

NOTES.md has the open questions and the finer rules.

## Running it
Postgres 14 or later has to be installed. `ADMIN_TOKEN` is the first registrar's token.

    export ADMIN_TOKEN=$(openssl rand -hex 16)
    stet run        # serves http://127.0.0.1:8080, on a development database

`stet release` builds a program in out/ that uses the database in `DATABASE_URL`. `HOST` and `PORT`
say where it listens, and `HOSTS` lists the names that it answers to.

On a new database, and with the same `ADMIN_TOKEN`, this has a student lose a lecture and its lab:

```sh
api() { curl -s -X "$2" "127.0.0.1:8080$3" -H "Authorization: Bearer $1" ${4:+--json "$4"}; echo; }
account() {
  id=$(api $ADMIN_TOKEN POST /accounts "{\"name\":\"$1\",\"role\":\"$2\"}" | tr -dc 0-9)
  api $ADMIN_TOKEN POST /accounts/$id/token | cut -d'"' -f4
}
science=$(account Science department)  # account 2
ivan=$(account Ivan instructor)        # account 3
ann=$(account Ann student)             # account 4

api $ADMIN_TOKEN POST /terms '{"code":"FALL","starts_on":"2027-09-01"}'
api $ADMIN_TOKEN POST /terms '{"code":"SPRING","starts_on":"2028-01-10"}'
for each in FALL/CHEM1 SPRING/CHEM2 SPRING/LAB2; do
  term=${each%/*} course=${each#*/}
  api $science POST /courses "{\"code\":\"$course\",\"title\":\"Chemistry\",\"credits\":4}"
  api $ADMIN_TOKEN PUT /terms/$term/courses/$course '{"instructor_id":3}'
  api $ann POST /students/4/enrollments "{\"term\":\"$term\",\"course\":\"$course\"}"
done
api $science PUT /courses/CHEM2/requirements/intro \
  '{"rule":{"type":"course","course":"CHEM1","min_grade":"C"}}'
api $science PUT /courses/LAB2/requirements/lecture '{"rule":{"type":"together","course":"CHEM2"}}'

api $ann GET /students/4/enrollments  # CHEM2 and LAB2 are provisional
api $ivan POST /terms/FALL/courses/CHEM1/grades '{"grades":[{"student_id":4,"grade":"D"}]}'
api $ADMIN_TOKEN GET /audit           # CHEM2 is blocked, and LAB2 falls with it
```

## Rules
A course has named requirements, and an enrollment needs them all. Each has one rule, and groups nest.
Grades run from `F` and `D-` to `A+`, and `min_grade` is `D-` if it's left out.

| Rule | It's met by |
|-|-|
| `{"type":"all_of","rules":[…]}` | Every one of its rules |
| `{"type":"any_of","rules":[…]}` | At least one of them |
| `{"type":"course","course":"CHEM1","min_grade":"C"}` | That course, in an earlier term |
| `{"type":"together","course":"LAB2"}` | That course, in the same term |
| `{"type":"credits","at_least":30,"min_grade":"C"}` | That many credits from earlier terms |

## Routes
A caller sends `Authorization: Bearer TOKEN`. A list has `items`, and if it has a `next`, pass that
as `?after=` for the next page. An error has an `error`, and may have a `code` or a `field`.

| Route | Who | Body |
|-|-|-|
| `GET`, `POST /accounts` | Registrar | `name`, and a `role` of `student`, `instructor`, `adviser`, `department` or `registrar` |
| `POST /accounts/:id/token` | Registrar | None. It ends the last token |
| `POST /terms` | Registrar | `code`, `starts_on` |
| `PATCH /terms/:term` | Registrar | `is_open` |
| `PUT /terms/:term/courses/:course` | Registrar | `instructor_id` |
| `POST /courses` | Department | `code`, `title`, `credits` |
| `PUT`, `DELETE /courses/:course/requirements/:name` | Its department | `rule` |
| `GET /terms`, `/terms/:term/courses`, `/courses`, `/courses/:course/requirements` | Any account | |
| `POST /students/:id/enrollments` | The student, registrar | `term`, `course` |
| `DELETE /students/:id/enrollments/:id` | The student, registrar | |
| `GET /students/:id/enrollments`, `/transcript`, `/waivers` | The student, adviser, registrar | |
| `POST /students/:id/waivers` | Adviser | `requirement_id`, `reason` |
| `DELETE /students/:id/waivers/:id` | Adviser | |
| `GET`, `POST /terms/:term/courses/:course/grades` | Its instructor | `grades`, each with a `student_id` and a `grade` |
| `GET /audit`, `/audit?term=SPRING` | Registrar | |
| `GET /healthz` | Anyone | |

The audit lists every blocked enrollment, with the status of each of its requirements and:
- `is_lost_to_grades`, which is true if it would stand but for grades posted since it was made.
- `falls_with`, the blocked companions or prerequisites that it needs, if it lacks nothing else.

## What's proved, and what's only tested
These are proved, for any student's record once it has been read from the database:
- An enrollment is cleared exactly when its requirements are met without counting on a pass in any
  unfinished course. No grade that's then posted for another unfinished course can undo that.
- It's blocked exactly when it can't stand even if every unfinished course goes well. That covers
  companions that require each other, and chains over several terms.
- A course meets a minimum grade if any earlier attempt did, and adds its credits once. A transcript's
  total counts each passed course once, and each of its lines has that course's best grade.
- A requirement is excused only by a waiver that names both it and the student.

The rest is only tested: the order of the letter grades, reading records from the database, turning
statuses into replies, the status of each single requirement, that the audit lists every blocked
enrollment, `falls_with`, `is_lost_to_grades`, that a transcript has one line for each finished
course, and who may call what. The tests include writes that race, and crashes while grades are
posted. test/semester.py compares the built server with a separate model, on random rules. The
database itself refuses a second enrollment in one offering, and the deletion of a grade.

On four cores with 50,000 students and 2.5 million enrollments, a whole audit took about 20 seconds.
