# Course Prerequisite Audit

A registration service on Postgres. It tests each enrollment against its course's nested
prerequisites, and gives the registrar a list of those that no longer stand once grades arrive.

| An unfinished enrollment is | If its requirements are |
|-|-|
| `cleared` | Met by posted grades, transfers, waivers and companions that are themselves cleared |
| `provisional` | Met only if unfinished courses go well: an earlier term's, or a companion with a `min_grade` |
| `blocked` | Not met however those courses go |

An unfinished enrollment *stands* if it isn't blocked. A blocked one helps no other until it stands again
or gets a grade anyway. NOTES.md has the finer rules.

## Running it
Postgres 14 or later has to be installed. `ADMIN_TOKEN` is the first registrar's token.

    export ADMIN_TOKEN=$(openssl rand -hex 16)
    stet run        # serves http://127.0.0.1:8080, on a development database

`stet release` builds a program in out/ that uses the database in `DATABASE_URL`. `HOST` and `PORT`
say where it listens, and `HOSTS` lists the names that it answers to.

On a new database, and with the same `ADMIN_TOKEN`, this has a student lose a lecture and its lab:

```sh
api() { curl -s -X "$2" "127.0.0.1:8080$3" -H "Authorization: Bearer $1" ${4:+--json "$4"}; echo; }
account() {
  id=$(api $ADMIN_TOKEN POST /accounts "{\"name\":\"$1\",\"role\":\"$2\"}" | tr -dc 0-9)
  api $ADMIN_TOKEN POST /accounts/$id/token | cut -d'"' -f4
}
science=$(account Science department)  # account 2
ivan=$(account Ivan instructor)        # account 3
ann=$(account Ann student)             # account 4

year=$(date +%Y)
api $ADMIN_TOKEN POST /terms "{\"code\":\"FALL\",\"starts_on\":\"$((year + 1))-09-01\"}"
api $ADMIN_TOKEN POST /terms "{\"code\":\"SPRING\",\"starts_on\":\"$((year + 2))-01-10\"}"
for each in FALL/CHEM1 SPRING/CHEM2 SPRING/LAB2; do
  term=${each%/*} course=${each#*/}
  api $science POST /courses "{\"code\":\"$course\",\"title\":\"Chemistry\",\"credits\":4}"
  api $ADMIN_TOKEN PUT /terms/$term/courses/$course '{"instructor_id":3}'
  api $ann POST /students/4/enrollments "{\"term\":\"$term\",\"course\":\"$course\"}"
done
api $science PUT /courses/CHEM2/requirements/intro \
  '{"rule":{"type":"course","course":"CHEM1","min_grade":"C"}}'
api $science PUT /courses/LAB2/requirements/lecture '{"rule":{"type":"together","course":"CHEM2"}}'

api $ann GET /students/4/enrollments  # CHEM2 and LAB2 are provisional
api $ivan POST /terms/FALL/courses/CHEM1/grades '{"grades":[{"student_id":4,"grade":"D"}]}'
api $ADMIN_TOKEN GET /audit           # CHEM2 is blocked, and LAB2 falls with it
```

## Rules
A course has named requirements, and an enrollment needs them all. Each has one rule, and groups nest.
Letter grades run from `F` and `D-` to `A+`. `min_grade` is a passing letter. If it's left out it's
`D-`, except in a `together` rule, which then has no minimum. `P` meets a `min_grade` of C or lower, and
`NP` acts as an F does. A withdrawal meets nothing, and a transfer counts in each term that starts after
its `finished_on`.

| Rule | It's met by |
|-|-|
| `{"type":"all_of","rules":[…]}` | Every one of its rules |
| `{"type":"any_of","rules":[…]}` | At least one of them |
| `{"type":"course","course":"CHEM1","min_grade":"C"}` | That course, in an earlier term or by a transfer |
| `{"type":"together","course":"LAB2"}` | That course, in the same term, whatever its grade |
| `{"type":"together","course":"CLIN1","min_grade":"C"}` | That course, in the same term, at that grade or better. It's provisional until the grade is posted |
| `{"type":"credits","at_least":30,"min_grade":"C"}` | That many credits from earlier terms and transfers |

`together` isn't met by an earlier pass. So if CHEM2 needs LAB2 together, a student who has passed the
lab and retakes only the lecture is blocked. To accept that pass, give CHEM2 this rule instead:

```json
{"type":"any_of","rules":[
  {"type":"together","course":"LAB2"},
  {"type":"course","course":"LAB2","min_grade":"C"}]}
```

## Routes
A caller sends `Authorization: Bearer TOKEN`. A list has `items`, and if it has a `next`, pass that
as `?after=` for the next page. An error has an `error`, and may have a `code` or a `field`.

| Route | Who | Body |
|-|-|-|
| `GET`, `POST /accounts` | Registrar | `name`, and a `role` of `student`, `instructor`, `adviser`, `department` or `registrar` |
| `POST /accounts/:id/token` | Registrar | None. It ends the last token. For account 1, change `ADMIN_TOKEN` instead |
| `POST /terms` | Registrar | `code`, `starts_on` |
| `PATCH /terms/:term` | Registrar | `is_open` |
| `PUT /terms/:term/courses/:course` | Registrar | `instructor_id` |
| `POST /courses` | Department | `code`, `title`, `credits` |
| `PATCH /courses/:course` | Its department | `credits`. They apply at once to every attempt and transfer |
| `PUT`, `DELETE /courses/:course/requirements/:name` | Its department | `rule` |
| `GET /terms`, `/terms/:term/courses`, `/courses`, `/courses/:course/requirements` | Any account | |
| `POST /students/:id/enrollments` | The student, registrar | `term`, `course` |
| `DELETE /students/:id/enrollments/:id` | The student, registrar | |
| `PUT`, `DELETE /students/:id/enrollments/:id/withdrawal` | Registrar | None. It shows as the grade `W` until it's deleted |
| `DELETE /students/:id/enrollments/:id/grade` | Registrar | None. The enrollment is then as though it had never been graded |
| `GET /students/:id/enrollments`, `/transcript`, `/waivers`, `/transfers` | The student, adviser, registrar | |
| `POST /students/:id/waivers` | Adviser | `requirement_id`, `reason` |
| `DELETE /students/:id/waivers/:id` | Adviser | |
| `POST /students/:id/transfers` | Registrar | `course`, `grade` (a passing letter or `P`), `institution`, `finished_on` |
| `DELETE /students/:id/transfers/:id` | Registrar | |
| `GET`, `POST /terms/:term/courses/:course/grades` | Its instructor | `grades`, each with a `student_id` and a `grade` |
| `GET /audit`, `/audit?term=SPRING` | Registrar | |
| `GET /terms/:term/ungraded` | Registrar | |
| `GET /healthz` | Anyone | |

A transcript has one line for each course with a grade, a withdrawal or a transfer. It has the
`best_grade`, its `credits`, and `is_transfer`, which is true if no attempt here got that grade.

The audit lists every blocked enrollment, with the status of each of its requirements and:
- `is_lost_to_grades`, which is true if it would stand but for grades posted since it was made.
- `falls_with`, the blocked companions or prerequisites that it needs, if it lacks nothing else.

A page of the audit that runs out of time is short, or even empty. Keep going until `next` is null.

A course that's waiting for a missing grade is provisional, so it isn't in the audit. A term's ungraded
list shows what's missing. It has each unfinished enrollment, in order of `id`, with its `student_id`,
`student_name`, `course` and `instructor_id`.

## Limits
- Students register themselves only until 30 days after a term's `starts_on`, even if it's still open.
  After that, a registrar has to. Today is the date in UTC, by the server's clock.
- A transfer can't finish after today.
- An earlier release accepted future transfers, and students' own registrations in old terms. Those that
  it saved go on counting, and no route picks them out.
- Correcting a course's credits rewrites transcripts, so a course whose worth really changes needs a
  new code.
- The last sheet sent wins, even over a correction or a removal.
- Terms mustn't overlap. They have no end date, so one that starts a day earlier counts as earlier.
- For a credits rule, `falls_with` names every blocked course whose credits would count, even one that
  would make no difference.
- Every registrar is trusted to act as any other account, since they issue the tokens.
- An earlier release mustn't be run on this one's database. Nothing stops it from starting.
- `/healthz` doesn't check the database.

## What's proved, and what's only tested
The proofs start with the rows that the database returns, and stop before a reply becomes JSON.

**Proved,** of statuses and transcripts:
- An enrollment is cleared exactly when its requirements are met without counting on a pass in any
  unfinished course. A companion with no minimum needs no pass, so it only has to be cleared or graded.
- No first grade in another course can take away a clearance, not even `P` or `NP`. A correction can,
  and so can a removed grade, a drop, a withdrawal, or a change of rules, credits, waivers or transfers.
- An enrollment is blocked exactly when its requirements wouldn't be met even with top grades in all the
  unfinished courses that stand. That covers companions that require each other, and chains over several
  terms. It needn't stay blocked: if a blocked course that it needs is graded anyway, that grade counts.
- Each requirement gets its status by those same rules, and an enrollment has that of its worst one.
- A requirement is excused, and shown as waived, exactly when a waiver names both it and the student.
- A prerequisite is met by a good enough grade in an earlier term, or in a transfer that finished before
  the term starts. `P` meets a minimum of C or lower. A transfer is never a companion.
- A repeated course adds its credits once.
- A companion whose grade is below a `together` rule's minimum never meets that rule, whatever the
  student got in other terms or elsewhere. With no minimum, any posted grade will do.
- While a companion has no grade, a requirement that asks only for a minimum in it is provisional,
  unless the requirement is waived or the companion is blocked.
- A withdrawn enrollment earns no credits, and every other enrollment has the status that it would
  if that one had been dropped.
- A transcript has exactly one line for each course with a grade, a withdrawal or a transfer. It has
  the best grade, here or elsewhere, and the course's credits unless it was never passed. `is_transfer`
  is true exactly when no attempt here has that grade. The total is the sum of the lines.
- A student's list shows each of their enrollments once, with its own status and its requirements'.
  The reply to a registration shows the one that was asked for in the same way.

**Proved,** of the audit:
- A page has every blocked enrollment of the students that it covers, in the term asked for, and no
  other. That the query finds every student who has an unfinished course is only tested.
- Paging skips no student who was found, and `next` is null only when the database finds no more. A page
  checks its time between any two students.
- When many students' rows are sorted out together, each student gets all their own enrollments,
  transfers and waivers, and nobody else's. Each unfinished enrollment gets all the requirements that
  were found for its course.
- Only a blocked enrollment has anything in `falls_with`, and that's only ever the same student's
  blocked enrollments. That it names the right ones, or any, is only tested.
- `is_lost_to_grades` is false unless one of the student's grades counts as posted since they registered.
  Beyond that it's only tested, including that it's ever true.

**Proved,** of the checks on a caller who has signed in. That each route uses the right one is only tested.
- Only the student, an adviser or a registrar passes the check for reading a student's record, and only
  the student or a registrar passes the one for adding and dropping. The student passes both if their
  token is still good.
- Only an adviser passes the check for granting and revoking waivers, and only the offering's instructor
  passes the one for grades. Only a registrar passes those for the registrar's routes, which include
  changing withdrawals and transfers, removing a grade and reading an ungraded list.
- Each check looks at the token again before it admits anyone. That this catches a replaced token is
  only tested.
- The routes that change requirements or credits write nothing unless the course is the caller's
  department's.

**Proved,** of dates, by the server's clock. That a request that's in time is accepted is only tested.
- A student's own registration is refused unless its term is open and started no more than 30 days ago.
- A request to record a transfer saves nothing if its `finished_on` is after today.

**Checked at run time.** The database refuses a second enrollment in one offering, a student's second
transfer of one course, the deletion of an enrollment that's graded or withdrawn, a grade for a
withdrawn one, the withdrawal of a graded one, a change to a requirement's course, name or rule, the
return of a retired one, and a stored token for the first registrar. The audit fails with 500 if its
students come back out of order.

**Only tested,** besides what's named above:
- That each query returns the right rows, and that terms and transfers are ordered by date.
- That each write saves the right rows, and that a registration, a reinstatement or a grade's removal
  keeps to the quota.
- That an enrollment whose grade was removed counts as one that was never graded.
- That a term's ungraded list has each of its unfinished enrollments once, and no other.
- That corrected credits count as though they had always been right.
- Reading a rule from JSON, and that one that's already written keeps its id, its waivers and its meaning.
- Finding each course's requirements, and passing the queries' rows on to the proved code.
- The order in which grades were posted, their ranking from `W` to `A+`, and turning a reply into JSON.
- That the audit keeps to its `limit` and its time, and lists nothing twice.
- Signing in, and that staff are let in to a student's record or a class when they should be.
- That no reply to another student, a department or another instructor depends on a student's courses,
  grades, waivers or transfers.

The tests include writes that race, and crashes while grades are posted. test/semester.py compares
the built server's statuses, transcripts, audit and ungraded lists with a separate model, on random
rules, over a year with corrections, removed grades, late registrations, withdrawals, transfers and
changes of credits. For `is_lost_to_grades`, that model tries every way of taking grades back.
test/largest.py, test/minimums.py and test/long_record.py try the largest rules, a chain of 40 companions
with minimums, a sheet of 1,700 grades and a student with 5,000 transfers.

On four cores with 10,000 students and 500,000 enrollments, a whole audit takes about 2.6 seconds.
