# Notes

## Rules that must always hold
1. An enrollment that relies on an unfinished course is never shown as cleared. So no grade that is
   still to come, `P` and `NP` included, can take away a clearance.
2. Nobody is blocked who could still qualify, even where two courses each require the other.
3. The registrar's list has every enrollment that no longer stands, including the companions and
   later courses that fall with it.
4. A course contributes its credits once, at its best grade, wherever its attempts were made.
5. A waiver covers only the named student and the named requirement.
6. Only a course's department writes its requirements or changes its credits, only its instructor
   grades it, and only an adviser waives anything. Only a registrar removes a grade or reads a term's
   ungraded list. A student never sees or changes another student's record.
7. An account has one token. Once that's replaced, it's refused even for a request that was already
   arriving. Only a transaction that had begun can still finish.
8. A withdrawn enrollment never earns a credit or helps another to stand, and never gets a grade while
   it's withdrawn.
9. A companion whose grade is below a `together` rule's minimum never meets that rule, whatever the
   student got in another term or elsewhere.
10. A rule that's already written keeps its id, its waivers and its answers when rules gain a new form.
11. An enrollment whose grade was removed counts exactly as one that was never graded. No record is
    kept of that grade, or of those that it corrected.
12. Every unfinished enrollment is in its term's ungraded list once, and no other is.

## Other rules

### Requirements and waivers
- For rule 1, a companion is "an unfinished course" only if the rule has a `min_grade`, since otherwise
  no grade in it can matter. What relies on it is then provisional until it has its grade. So are that
  course's own companions, even the one that it's waiting for, if the two need each other.
- `together` works one way. For two courses that each need the other, write it on both.
- A `together` rule with no minimum is shown without a `min_grade`. A null one is refused in any rule.
- A rule is refused if it has an empty group, or names its own course or one that doesn't exist.
- A change of requirements applies at once, to every unfinished enrollment in the course.
- A waiver lasts for all terms, until an adviser revokes it or its requirement is reworded or removed.
  Adding, changing or removing a minimum is a rewording. A waiver gives no credits, and any adviser may
  act for any student.

### Registering, dropping and withdrawing
- A blocked registration is saved, and nothing is ever dropped automatically.
- Students add and drop courses only until the registrar closes the term. A term's age doesn't stop a
  drop, or change `is_open`. A registrar may add, drop, withdraw, reinstate or remove a grade at any time.
- A graded enrollment can't be dropped or withdrawn, which is 409, `already_graded`. Dropping a withdrawn
  one is 409 with no code. But a student's own drop in a closed term is always `term_closed`.
- A withdrawn enrollment counts as dropped for statuses, the audit and the quota, but the student can't
  register for it again in that term. A `W` isn't a grade that a sheet can give or a registrar can remove.
- Undoing a withdrawal or removing a grade needs room in the quota, and the enrollment still dates from
  its registration.

### Grades and transcripts
- An enrollment that has its grade has no status. Its grade counts even if it was blocked, and whatever
  its companion gets. So a lab that fell with its lecture, and sets no minimum, stands again once the
  lecture is graded, even with an F.
- A sheet may give `P` or `NP` in any class. `P` earns the credits, and F and `NP` earn none. An
  incomplete course is one with no grade yet.
- A clearance can be taken away by a correction, a removed grade, a drop, a withdrawal, or a change of
  rules, credits, waivers or transfers.
- A grade may be posted before its term starts, and can then clear a later course.
- Posting a grade again corrects it. A sheet is saved whole or not at all, and needn't have the whole
  class. It's refused if it names a withdrawn student.
- A student has at most one transfer for each course, and may still take the course here. A transfer is
  worth the catalog's credits, and is never a companion.
- A transcript's best grade goes by this order: W, F, NP, D- up to C-, P, C up to A+. Its lines go by
  their first enrollment, and then those with none go by `finished_on`.

### The audit and the ungraded list
- An enrollment is lost to grades when it would stand if some of the grades and corrections posted since
  it was made, `P` and `NP` included, were taken back. So correcting a D to an F loses nothing that
  needed a C, and nor does failing a course that was already blocked.
- `is_lost_to_grades` goes by today's requirements, credits, waivers, enrollments, withdrawals and
  transfers, and never takes those back. A correction from before the service kept earlier grades counts
  as a first grade. A grade that's still being saved during a registration counts as posted since.
- An audit page has all the findings of up to `limit` students, 200 by default. It ends early after
  about 2 seconds' work.
- Each page of either list is as of one moment. An enrollment that becomes unfinished while the ungraded
  list is being read may belong on a page that's already been sent.

### The catalog and the service
- Terms are ordered by `starts_on`, and no two share one.
- A course belongs to the department account that added it. When its credits are corrected, the old
  figure isn't kept. An offering has one instructor, and no limit on seats.
- Accounts, courses and terms can't be deleted, or edited beyond what the routes in README.md allow.
- Codes of terms and courses have up to 32 capitals, digits and hyphens. A requirement's name has up to
  64 lower-case letters, digits and hyphens.
- The quotas are 20 requirements for a course, 50 parts for a rule, 40 unfinished enrollments for a
  student, and 64 KiB for a request, which is about 1,800 grades.
- Staff are trusted not to overload the service. Nothing limits a department's courses or rewordings,
  or how many courses a registrar transfers or withdraws a student from.
- The number of enrollments, waivers or transfers isn't private. Each kind is numbered in one sequence.
- There are no idempotency keys. Repeating a write changes nothing more, except that it adds another
  account or issues another token.
