# Notes

## Open questions
None.

## Rules that must always hold
1. An enrollment that relies on an unfinished course is never shown as cleared. So no grade that is
   still to come, `P` and `NP` included, can take away a clearance.
2. Nobody is blocked who could still qualify, even where two courses each require the other.
3. The registrar's list has every enrollment that no longer stands, including the companions and
   later courses that fall with it.
4. A course contributes its credits once, at its best grade, wherever its attempts were made.
5. A waiver covers only the named student and the named requirement.
6. Only a course's department writes its requirements, only its instructor grades it, and only an
   adviser waives anything. A student never sees or changes another student's record.
7. An account has one token. Once that's replaced, it's refused even for a request that was already
   arriving. Only a transaction that had begun can still finish.
8. A withdrawn enrollment never earns a credit or helps another to stand, and never gets a grade while
   it's withdrawn.
9. A companion whose grade is below a `together` rule's minimum never meets that rule.
10. A rule that's already written keeps its id, its waivers and its answers when rules gain a new form.
11. An enrollment whose grade was removed counts exactly as one that was never graded.
12. Only a registrar removes a grade or reads a term's ungraded list, and only a course's department
    changes its credits.
13. Every unfinished enrollment is in its term's ungraded list once, and no other is.

## Other rules
- Without a `min_grade`, a companion isn't "an unfinished course", since no grade in it can matter. So a
  lecture and its lab are cleared once the prerequisites of both are finished, and provisional while
  either one waits for an earlier term's grade.
- With a `min_grade`, a companion is an unfinished course until it has its grade. That blocks nobody, but
  by rule 1 what relies on it is provisional, and not cleared. So are that course's own companions, even
  the one whose grade it's waiting for, if the two need each other.
- `together` means the same term, so an earlier pass or a transfer doesn't stand in for a companion, or
  make up for its low grade. It works one way. For two courses that each need the other, write it on both.
- A `together` rule without a `min_grade` has no minimum, not even D-, and is shown without that field.
  A null is refused, as in the other rules. Adding, changing or removing a minimum is a rewording.
- A blocked registration is saved, and nothing is ever dropped automatically. A blocked course can't
  be relied on as a companion or a prerequisite until it stands again or has its grade.
- An enrollment that has its grade has no status, and can't be dropped. Its grade counts even if it
  was blocked, and whatever its companion gets. Where there's no minimum, a companion counts whatever
  grade was posted. So a lab that fell with its lecture stands again, and leaves the audit, once the
  lecture is graded, even with an F.
- A sheet may give `P` or `NP` in any class. `P` earns the credits, and meets a `min_grade` of C or
  lower. F and `NP` earn none. An incomplete course is one with no grade yet.
- A grade may be posted before its term starts, and can then clear a later course.
- Posting a grade again corrects it, and a correction can block what was cleared. A sheet is saved
  whole or not at all, and needn't have the whole class.
- A grade can be removed whether the term is open or closed, if there's room in the quota. A `W` isn't a
  grade to remove. Removal can take away a clearance. It keeps no record of that grade or of those that it
  corrected, and the enrollment still dates from its registration. Resending a sheet grades it afresh.
- Dropping a graded course is 409, `already_graded`, unless it's the student's own drop in a closed term,
  which is `term_closed`. Dropping a withdrawn one is 409 with no code.
- Only a registrar withdraws a student or undoes that, whether the term is open or closed. A graded
  enrollment can't be withdrawn. A withdrawn one shows `W`, and counts as dropped for statuses, the audit
  and the quota, so it can take away a clearance. It can't be dropped, or registered for again in that
  term. A sheet can't give a `W`, or name a withdrawn student.
- Undoing a withdrawal needs room in the quota. The enrollment still dates from its registration.
- Only a registrar records or removes a transfer, and a student has at most one for each course. It's a
  finished attempt, worth the catalog's credits, for every term that starts after its `finished_on`.
  That can't be after today, but one that an earlier release saved counts as finished whatever its date.
  It's never a companion, and the student may still take the course here.
- A transcript has a line for each course with any grade, withdrawal or transfer. Its best grade goes by
  this order: W, F, NP, D- up to C-, P, C up to A+. `is_transfer` is true only if no attempt here has
  that grade. Lines go by their first enrollment, and then those with none go by `finished_on`.
- An enrollment is lost to grades when it would stand if some of the grades and corrections posted since
  it was made, `P` and `NP` included, were taken back. So correcting a D to an F loses nothing that
  needed a C, and nor does failing a course that was already blocked.
- `is_lost_to_grades` goes by today's requirements, credits, waivers, enrollments, withdrawals and
  transfers, and never takes those back. A correction from before the service kept earlier grades counts
  as a first grade. A grade that's still being saved during a registration counts as posted since.
- A change of requirements applies at once, to every unfinished enrollment in the course.
- A correction of credits applies at once, to every attempt and transfer, however old. Lowering them can
  take away a clearance. No requirement or waiver changes, and the old figure isn't kept.
- A waiver lasts for all terms, until an adviser revokes it or its requirement is reworded or removed.
  It gives no credits, and meets no other course's requirement. Any adviser may act for any student.
- Terms are ordered by `starts_on`, and no two share one. Students drop courses until the registrar
  closes the term, whatever the date. They add them until then too, but not once it's over 30 days old,
  though `is_open` stays true. The registrar can add and drop at any time.
- Today is the date in UTC, by the server's clock.
- A course belongs to the department account that added it. An offering has one instructor, and no
  limit on seats.
- Accounts, courses and terms can't be deleted, or edited beyond what the routes in README.md allow.
- Codes of terms and courses have up to 32 capitals, digits and hyphens. A requirement's name has up to
  64 lower-case letters, digits and hyphens.
- A rule is refused if it has an empty group, or names its own course or one that doesn't exist.
- The quotas are 20 requirements for a course, 50 parts for a rule, 40 unfinished enrollments for a
  student, and 64 KiB for a request, which is about 1,800 grades.
- Staff are trusted not to overload the service. Nothing limits a department's courses or rewordings,
  or how many courses a registrar transfers or withdraws a student from.
- The number of enrollments, waivers or transfers isn't private. Each kind is numbered in one sequence.
- Each page of an ungraded list is as of one moment. An enrollment that becomes unfinished while the list is
  being read may belong on a page that's already been sent.
- An audit page has all the findings of up to `limit` students, 200 by default, as of one moment.
  It ends early after about 2 seconds' work.
- There are no idempotency keys. Repeating a write changes nothing more, except that it adds another
  account or issues another token.
