# Reviews

## 2027-01-07, at 950a10a
**No bug found.** All of this was tried on the built server, with Postgres:
- 300 random histories, about 29,500 steps in all, of registrations, drops, grades, corrections,
  withdrawals, transfers, waivers and rewordings, with many companions that have a minimum. After each
  step, the statuses, the transcript, the audit and `is_lost_to_grades` agreed with a new model.
  `falls_with` was empty just when it should be, and otherwise named enough to make the course stand.
- 27 requests from each of ten callers, including strangers and the wrong student, instructor and
  department. Rules nested up to 2,000 deep, misspelled and repeated fields, odd names, dates from the
  year 0 to 10000, and bad cursors. None got a 500.
- 40,000 registrations from 64 clients, 60 at once by one student, and 30 overlapping sheets at once.
  Nothing was lost, and the quota held. Sheets of 1,800 grades were saved during a rush of adds and
  drops. In the heaviest rush, the 30 sheets took 16 s, against about 2 s without it.
- Killing the server during 30 sheets. After a restart, the 4 that it had accepted were whole, and the
  other 26 had changed nothing.
- 80,000 of the largest rules, on 100 students' courses. Their page of the audit took 3.4 s.

### For the owner to decide
Each of these was seen, and follows NOTES.md or README.md, but could hurt someone. The worst is first.
1. **A student can take themselves off the audit, through an old term that was never closed.** One got
   an F in FALL's CHEM1, so SPRING's CHEM2 and LAB2 were on the audit. They then registered for CHEM1 in
   a term that had started a year ago. Both became provisional and left the audit, which never lists a
   course that waits for a grade. Terms are open by default. Should one close by its date?
2. **A grade that's posted by mistake can be changed, but never removed.** An F in SPRING's CHEM2 was
   accepted a year before that term. A null grade was then 400, and the registrar's drop and withdrawal
   were 409. The F also took the blocked CHEM2 off the audit, and cleared its lab. Should a registrar
   be able to take a grade back?
3. **A transfer that hasn't finished yet clears a course.** On 2027-01-07, one that finishes on
   2027-08-15 cleared FALL's CHEM2, and its credits were on the transcript at once. So were those of
   one dated 9999-12-31. Should a future date be refused, as an unfinished course?
4. **Easing a rule can block a student.** Lowering a minimum from C to C- ended a student's waiver, and
   their cleared course became blocked. Putting the C back didn't restore it. Should the department or
   the adviser be told which waivers a rewording ends?
5. **A course that starts one day earlier counts as a prerequisite.** Terms have no end, so CHEM1 from
   1 September made CHEM2 from 2 September provisional. Courses in two such terms aren't companions
   either. A term's date can't be edited. Will any terms overlap?
6. **A student can turn off `is_lost_to_grades`,** by dropping the blocked course and registering
   again. It stays on the audit, but a registrar who reads only the flagged lines would miss it.
7. **`falls_with` can name a course that would make no difference.** With a rule of 7 credits, it named
   a blocked course worth 1, though only those worth 3 and 4 could make up the 7.

A small thing: dropping a course whose grade was corrected is rightly 409, but it says "a link to another
record doesn't allow this change", and not that the course has its grade.
