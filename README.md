# Course Prerequisite Audit

Students register for next term before this term's grades are known. This HTTP service tests each
enrollment against its course's prerequisites, and finds the students who stop qualifying when the
grades arrive. It keeps its data in Postgres.

Departments add courses and write their requirements. Students register, advisers grant waivers, and
instructors post grades. The registrar sets up accounts and terms, and reads the *audit*, which lists
the enrollments that no longer stand. An enrollment is *unfinished* until it's graded or withdrawn,
and until then it has one of three statuses.

| An unfinished enrollment is | If its requirements are |
|-|-|
| `cleared` | Met by posted grades, transfers, waivers and companions that are themselves cleared |
| `provisional` | Met only if unfinished courses go well: an earlier term's, or a companion with a `min_grade` |
| `blocked` | Not met however those courses go |

An unfinished enrollment *stands* if it isn't blocked. A blocked one helps no other until it stands again
or gets a grade anyway. NOTES.md has the finer rules.

## Running it
You need Stet, and Postgres 14 or later. `ADMIN_TOKEN` is the first registrar's token. It has to be at
least 16 bytes long, or the server won't start.

Run this from the project's folder. It starts the server on a development database, which is kept for
the next run. The example below needs that database to be new, as it is in a fresh checkout.

```sh
export ADMIN_TOKEN=$(openssl rand -hex 16)
stet run &
until curl -so /dev/null 127.0.0.1:8080/healthz; do sleep 1; done
```

Then run this in the same shell. Ann registers for CHEM1 in the fall, and for CHEM2 and its lab in the
spring. CHEM2 needs a C in CHEM1, but she gets a D.

```sh
api() {
  curl -s -X "$2" "127.0.0.1:8080$3" -H "Authorization: Bearer $1" \
    -H 'Content-Type: application/json' -d "${4:-}" -w '\n'
}
account() {
  id=$(api $ADMIN_TOKEN POST /accounts "{\"name\":\"$1\",\"role\":\"$2\"}" | tr -dc 0-9)
  api $ADMIN_TOKEN POST /accounts/$id/token | cut -d'"' -f4
}
science=$(account Science department)  # account 2
ivan=$(account Ivan instructor)        # account 3
ann=$(account Ann student)             # account 4

year=$(date +%Y)
api $ADMIN_TOKEN POST /terms "{\"code\":\"FALL\",\"starts_on\":\"$((year + 1))-09-01\"}"
api $ADMIN_TOKEN POST /terms "{\"code\":\"SPRING\",\"starts_on\":\"$((year + 2))-01-10\"}"
for each in FALL/CHEM1 SPRING/CHEM2 SPRING/LAB2; do
  term=${each%/*} course=${each#*/}
  api $science POST /courses "{\"code\":\"$course\",\"title\":\"Chemistry\",\"credits\":4}"
  api $ADMIN_TOKEN PUT /terms/$term/courses/$course '{"instructor_id":3}'
  api $ann POST /students/4/enrollments "{\"term\":\"$term\",\"course\":\"$course\"}"
done
api $science PUT /courses/CHEM2/requirements/intro \
  '{"rule":{"type":"course","course":"CHEM1","min_grade":"C"}}'
api $science PUT /courses/LAB2/requirements/lecture '{"rule":{"type":"together","course":"CHEM2"}}'

api $ann GET /students/4/enrollments  # CHEM2 and LAB2 are provisional
api $ivan POST /terms/FALL/courses/CHEM1/grades '{"grades":[{"student_id":4,"grade":"D"}]}'
api $ADMIN_TOKEN GET /audit
```

Each call prints its reply. The last is the audit, shown here with line breaks added. It says that the
grade has blocked CHEM2, and that LAB2 falls with it.

```json
{"items":[
  {"student_id":4,"student_name":"Ann","is_lost_to_grades":true,
   "id":2,"term":"SPRING","course":"CHEM2","grade":null,"status":"blocked",
   "requirements":[{"id":1,"name":"intro","status":"blocked","is_waived":false}],
   "falls_with":[]},
  {"student_id":4,"student_name":"Ann","is_lost_to_grades":true,
   "id":3,"term":"SPRING","course":"LAB2","grade":null,"status":"blocked",
   "requirements":[{"id":2,"name":"lecture","status":"blocked","is_waived":false}],
   "falls_with":[{"id":2,"term":"SPRING","course":"CHEM2"}]}],
 "next":null}
```

Stop the server with `kill %%`. For real use, `stet release` builds a program in out/ that uses the
database in `DATABASE_URL`. `HOST` and `PORT` say where it listens, and `HOSTS` lists the names that it
answers to.

## Rules
A course has named requirements, and an enrollment needs them all. Each has one rule, and groups nest.
Letter grades run from `F` and `D-` to `A+`. `min_grade` is a passing letter. If it's left out it's
`D-`, except in a `together` rule, which then has no minimum. `P` meets a `min_grade` of C or lower, and
`NP` acts as an F does. A withdrawal meets nothing, and a transfer counts in each term that starts after
its `finished_on`.

| Rule | It's met by |
|-|-|
| `{"type":"all_of","rules":[…]}` | Every one of its rules |
| `{"type":"any_of","rules":[…]}` | At least one of them |
| `{"type":"course","course":"CHEM1","min_grade":"C"}` | That course, in an earlier term or by a transfer |
| `{"type":"together","course":"LAB2"}` | That course, in the same term, whatever its grade |
| `{"type":"together","course":"CLIN1","min_grade":"C"}` | That course, in the same term, at that grade or better. It's provisional until the grade is posted |
| `{"type":"credits","at_least":30,"min_grade":"C"}` | That many credits from earlier terms and transfers |

`together` isn't met by an earlier pass. So if CHEM2 needs LAB2 together, a student who has passed the
lab and retakes only the lecture is blocked. To accept that pass, give CHEM2 this rule instead:

```json
{"type":"any_of","rules":[
  {"type":"together","course":"LAB2"},
  {"type":"course","course":"LAB2","min_grade":"C"}]}
```

## Routes
A caller sends `Authorization: Bearer TOKEN`. A list has `items`, and if it has a `next`, pass that
as `?after=` for the next page. An error has an `error`, and may have a `code` or a `field`.

| Route | Who | Body |
|-|-|-|
| `GET`, `POST /accounts` | Registrar | `name`, and a `role` of `student`, `instructor`, `adviser`, `department` or `registrar` |
| `POST /accounts/:id/token` | Registrar | None. It ends the last token. For account 1, change `ADMIN_TOKEN` instead |
| `POST /terms` | Registrar | `code`, `starts_on` |
| `PATCH /terms/:term` | Registrar | `is_open` |
| `PUT /terms/:term/courses/:course` | Registrar | `instructor_id` |
| `POST /courses` | Department | `code`, `title`, `credits` |
| `PATCH /courses/:course` | Its department | `credits`. They apply at once to every attempt and transfer |
| `PUT`, `DELETE /courses/:course/requirements/:name` | Its department | `rule` |
| `GET /terms`, `/terms/:term/courses`, `/courses`, `/courses/:course/requirements` | Any account | |
| `POST /students/:id/enrollments` | The student, registrar | `term`, `course` |
| `DELETE /students/:id/enrollments/:id` | The student, registrar | |
| `PUT`, `DELETE /students/:id/enrollments/:id/withdrawal` | Registrar | None. It shows as the grade `W` until it's deleted |
| `DELETE /students/:id/enrollments/:id/grade` | Registrar | None. The enrollment is then as though it had never been graded |
| `GET /students/:id/enrollments`, `/transcript`, `/waivers`, `/transfers` | The student, adviser, registrar | |
| `POST /students/:id/waivers` | Adviser | `requirement_id`, `reason` |
| `DELETE /students/:id/waivers/:id` | Adviser | |
| `POST /students/:id/transfers` | Registrar | `course`, `grade` (a passing letter or `P`), `institution`, `finished_on` |
| `DELETE /students/:id/transfers/:id` | Registrar | |
| `GET`, `POST /terms/:term/courses/:course/grades` | Its instructor | `grades`, each with a `student_id` and a `grade` |
| `GET /audit`, `/audit?term=SPRING` | Registrar | |
| `GET /terms/:term/ungraded` | Registrar | |
| `GET /healthz` | Anyone | |

A transcript has one line for each course with a grade, a withdrawal or a transfer. It has the
`best_grade`, its `credits`, and `is_transfer`, which is true if no attempt here got that grade.

The audit lists every blocked enrollment, with the status of each of its requirements and:
- `is_lost_to_grades`, which is true if it would stand but for grades posted since it was made.
- `falls_with`, the blocked companions or prerequisites that it needs, if it lacks nothing else.

A page of the audit that runs out of time is short, or even empty. Keep going until `next` is null.

A course that's waiting for a missing grade is provisional, so it isn't in the audit. A term's ungraded
list shows what's missing. It has each unfinished enrollment, in order of `id`, with its `student_id`,
`student_name`, `course` and `instructor_id`.

## Limits
- Students register themselves only until 30 days after a term's `starts_on`, even if it's still open.
  After that, a registrar has to. Today is the date in UTC, by the server's clock.
- A transfer can't finish after today.
- An earlier release accepted future transfers, and students' own registrations in old terms. Those that
  it saved go on counting, and no route picks them out. Such a transfer counts as already finished.
- Correcting a course's credits rewrites transcripts, so a course whose worth really changes needs a
  new code.
- The last sheet sent wins, even over a correction or a removal.
- Terms mustn't overlap. They have no end date, so one that starts a day earlier counts as earlier.
- For a credits rule, `falls_with` names every blocked course whose credits would count, even one that
  would make no difference.
- Every registrar is trusted to act as any other account, since they issue the tokens.
- An earlier release mustn't be run on this one's database. Nothing stops it from starting.
- `/healthz` doesn't check the database.

## What's proved, and what's only tested
`stet prove` checks the proofs. They start with the rows that the database returns, and stop before a
reply becomes JSON. The statuses are defined in src/standing/meaning.stet, and the theorems about them
are in src/standing/theorems.stet.

### Proved
- An enrollment is cleared exactly when its requirements are met without counting on a pass in any
  unfinished course. No first grade in another course can take that away.
- It's blocked exactly when they wouldn't be met even with top grades in all the unfinished courses
  that stand. Each requirement is judged in the same way, and an enrollment has its worst one's status.
- A companion whose grade is below a rule's minimum never meets that rule.
- A requirement is excused exactly when a waiver names both it and the student.
- A repeated course adds its credits once. A withdrawal earns none, and leaves every other enrollment
  with the status that a drop would.
- A transcript has one line for each course with a grade, a withdrawal or a transfer, at its best grade.
- A student's list shows each of their enrollments once, with its own status.
- A page of the audit has every blocked enrollment of the students that it covers, in the term asked
  for, and no other. Paging skips no student whom the database found.
- Only the callers listed under Routes pass the checks for a student's record, a class, waivers and the
  registrar's work. Only a course's department changes its requirements or credits.
- A student's own registration is refused unless the term is open and at most 30 days old. No new
  transfer is saved that finishes after today.

### Checked at run time
The database refuses a second enrollment in one offering, and a student's second transfer of one course.
It won't delete a graded or withdrawn enrollment, or turn one into the other. It also refuses to edit or
bring back a requirement, or to store a token for the first registrar.

### Only tested
- Each query finds the right rows, including every student whom the audit should cover, and each write
  saves the right ones. Requests that are allowed are accepted, and the quotas hold.
- Terms and transfers are in order of date, and grades rank from `W` to `A+`.
- `is_lost_to_grades` and `falls_with` are right, and the audit keeps to its `limit` and its time, and
  lists nothing twice.
- A removed grade leaves no trace, corrected credits apply everywhere, and an ungraded list is exact.
- Rules and replies are read and written correctly, and a stored rule keeps its id and its meaning.
- Signing in works, a replaced token is refused, and each route uses the right check. No reply to
  another student, a department or another instructor depends on a student's record.

`stet test --scripts` runs the tests, which include writes that race and crashes while grades are posted.
test/semester.py compares the built server with a separate model over a random year. The other scripts
try the largest rules, a sheet of 1,700 grades and a student with 5,000 transfers.
