# Notes

## Open questions
- **Is a companion in the same term "an unfinished course"?** We assume that it isn't, since the
  rule asks only that the student takes it, and no grade in it can change that. So a lecture and its
  lab are cleared once the prerequisites of both are finished, and provisional while either one waits
  for an earlier term's grade. On the other reading, they would be provisional until they were over.
- **Does last year's pass stand in for a companion?** We assume that "together" means the same term.
  A department that accepts an earlier pass can say so with an any-of group.
- **Does a waiver outlast a change to its requirement?** We assume that it doesn't, since the adviser
  never saw the new rule.
- **When is an enrollment lost to grades?** We assume that it's when the enrollment would stand if some
  of the grades and corrections posted since it was made were taken back. So correcting a D to an F
  loses nothing that needed a C, and nor does failing a course that was already blocked. On another
  reading, it's whenever a better grade would have done. The audit lists it either way.
- **Should a grade in a blocked course count?** We assume so. A lab that fell with its lecture then
  stands again once the lecture has any grade, even an F, and leaves the audit. Or it could stay blocked.
- **May a grade be posted before its term starts?** We allow it, so such a grade can clear a later
  course. Refusing it would make the service depend on today's date.
- **Is the number of enrollments or waivers private?** We assume not. Each is numbered in one sequence,
  so their ids tell a student how many others have been made. Random ids would hide that.
- **Are staff trusted not to overload the service?** We assume so. Nothing limits a department's courses
  or rewordings, and thousands of courses with the largest rules could be too much for the audit.

## Rules that must always hold
1. An enrollment that relies on an unfinished course is never shown as cleared. So no grade that is
   still to come can take away a clearance.
2. Nobody is blocked who could still qualify, even where two courses each require the other.
3. The registrar's list has every enrollment that no longer stands, including the companions and
   later courses that fall with it.
4. A repeated course contributes its credits once, at its best grade.
5. A waiver covers only the named student and the named requirement.
6. Only a course's department writes its requirements, only its instructor grades it, and only an
   adviser waives anything. A student never sees or changes another student's record.
7. An account has one token. Once that's replaced, it's refused even for a request that was already
   arriving. Only a transaction that had begun can still finish.

## Other rules
- A blocked registration is saved, and nothing is ever dropped automatically. A blocked course can't
  be relied on as a companion or a prerequisite until it stands again or has its grade.
- An enrollment that has its grade has no status, and can't be dropped. Its grade counts even if it
  was blocked. A companion counts whatever its grade.
- `together` works one way. For two courses that each need the other, write it on both.
- An F earns no credits. There are no pass/fail, withdrawn or transfer grades, and an incomplete
  course is one with no grade yet.
- Posting a grade again corrects it, and a correction can block what was cleared. A sheet is saved
  whole or not at all, and needn't have the whole class.
- `is_lost_to_grades` goes by today's requirements, waivers and enrollments. A correction from before
  the service kept earlier grades counts as a first grade. A grade that's still being saved during a
  registration counts as posted since.
- A change of requirements applies at once, to every unfinished enrollment in the course.
- A waiver lasts for all terms, until an adviser revokes it or its requirement is reworded or removed.
  It gives no credits, and meets no other course's requirement. Any adviser may act for any student.
- Terms are ordered by `starts_on`, and no two share one. Students add and drop courses until the
  registrar closes the term, whatever the date. The registrar can do so at any time.
- A course belongs to the department account that added it. An offering has one instructor, and no
  limit on seats.
- Accounts, courses and terms can't be deleted, or edited beyond what the routes in README.md allow.
- Codes of terms and courses have up to 32 capitals, digits and hyphens. A requirement's name has up to
  64 lower-case letters, digits and hyphens.
- A rule is refused if it has an empty group, or names its own course or one that doesn't exist.
- The quotas are 20 requirements for a course, 50 parts for a rule, 40 unfinished enrollments for a
  student, and 64 KiB for a request, which is about 1,800 grades.
- An audit page has all the findings of up to `limit` students, 200 by default, as of one moment.
  It ends early after about 2 seconds' work.
- There are no idempotency keys. Repeating a write changes nothing more, except that it adds another
  account or issues another token.
