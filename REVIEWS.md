# Reviews

## 2027-01-07, at 950a10a
**No bug found.** All of this was tried on the built server, with Postgres:
- 300 random histories, about 29,500 steps in all, of registrations, drops, grades, corrections,
  withdrawals, transfers, waivers and rewordings, with many companions that have a minimum. After each
  step, the statuses, the transcript, the audit and `is_lost_to_grades` agreed with a new model.
  `falls_with` was empty just when it should be, and otherwise named enough to make the course stand.
- 27 requests from each of ten callers, including strangers and the wrong student, instructor and
  department. Rules nested up to 2,000 deep, misspelled and repeated fields, odd names, dates from the
  year 0 to 10000, and bad cursors. None got a 500.
- 40,000 registrations from 64 clients, 60 at once by one student, and 30 overlapping sheets at once.
  Nothing was lost, and the quota held. Sheets of 1,800 grades were saved during a rush of adds and
  drops. In the heaviest rush, the 30 sheets took 16 s, against about 2 s without it.
- Killing the server during 30 sheets. After a restart, the 4 that it had accepted were whole, and the
  other 26 had changed nothing.
- 80,000 of the largest rules, on 100 students' courses. Their page of the audit took 3.4 s.

### For the owner to decide
Each of these was seen, and follows NOTES.md or README.md, but could hurt someone. The worst is first.
1. **A student can take themselves off the audit, through an old term that was never closed.** One got
   an F in FALL's CHEM1, so SPRING's CHEM2 and LAB2 were on the audit. They then registered for CHEM1 in
   a term that had started a year ago. Both became provisional and left the audit, which never lists a
   course that waits for a grade. Terms are open by default. Should one close by its date?
2. **A grade that's posted by mistake can be changed, but never removed.** An F in SPRING's CHEM2 was
   accepted a year before that term. A null grade was then 400, and the registrar's drop and withdrawal
   were 409. The F also took the blocked CHEM2 off the audit, and cleared its lab. Should a registrar
   be able to take a grade back?
3. **A transfer that hasn't finished yet clears a course.** On 2027-01-07, one that finishes on
   2027-08-15 cleared FALL's CHEM2, and its credits were on the transcript at once. So were those of
   one dated 9999-12-31. Should a future date be refused, as an unfinished course?
4. **Easing a rule can block a student.** Lowering a minimum from C to C- ended a student's waiver, and
   their cleared course became blocked. Putting the C back didn't restore it. Should the department or
   the adviser be told which waivers a rewording ends?
5. **A course that starts one day earlier counts as a prerequisite.** Terms have no end, so CHEM1 from
   1 September made CHEM2 from 2 September provisional. Courses in two such terms aren't companions
   either. A term's date can't be edited. Will any terms overlap?
6. **A student can turn off `is_lost_to_grades`,** by dropping the blocked course and registering
   again. It stays on the audit, but a registrar who reads only the flagged lines would miss it.
7. **`falls_with` can name a course that would make no difference.** With a rule of 7 credits, it named
   a blocked course worth 1, though only those worth 3 and 4 could make up the 7.

A small thing: dropping a course whose grade was corrected is rightly 409, but it says "a link to another
record doesn't allow this change", and not that the course has its grade.

## 2027-01-07, a second review, at e8ed247
**No bug found.** This looked where the first review didn't, on the built server, with Postgres:
- Upgrades. Three random histories of 2,100 steps went through the first release, the one before
  companions' minimums, and today's. Their statuses, transcripts, waivers, transfers and audits matched
  those of today's release alone, and putting each rule again kept its id.
- The end of a term, with 30,000 students and 1.2 million enrollments. 200 sheets of about 750 grades,
  100,000 registrations and one audit after another ran at once, and none failed. A whole audit took 5
  to 15 s, and no page took over 0.6 s.
- Two copies on one database. The quota held, a cursor from one worked on the other, and in 150 races
  no waiver carried over to a rewording.
- A failing database. With connections cut during 200 sheets, the 160 that were accepted were whole, and
  the 40 that got 503 had changed nothing. After an outage, the server recovered without a restart.
- Codes such as `NULL`, `-` and `1E5`, paged one at a time. Rules at every depth up to the limit, ids past
  32 and 64 bits, NUL and emoji in text, and another student's id in a query, a body or an odd path.
- README.md's example, `HOSTS`, and a changed `ADMIN_TOKEN`. The tokens looked for weren't in the log.

### For the owner to decide
The first review's seven cases are still open. These were seen too, and the worst is first. None breaks
SPEC.md, README.md or NOTES.md in today's release, but each could hurt someone.
1. **A student who's left off a sheet never reaches the audit.** FALL was closed and its sheet was posted
   without one student. Their SPRING course stayed provisional, and no route of the registrar's lists
   missing grades or provisional enrollments across students. Should the audit list those once their
   term starts?
2. **A grade is never final, and no route shows who changed it, or from what.** An F was corrected to a B.
   Sending the first sheet again put the F back, with 204, and blocked the next course. An instructor who
   was given that class later then made it an A, in a closed term. Should a correction have to say that
   it is one, or need a registrar?
3. **A slip in a course's credits can't be mended.** A course was added with 40 credits for 4. A D in it
   cleared a course that needs 30 credits. No route edits or removes the course, and its code stays taken.
   Should its department or a registrar be able to correct it?
4. **A waiver also covers a retake, years later.** A student with a C- in a clinical had its theory course's
   `together` rule waived, and failed that course. They registered for it four years on with no clinical
   at all, and were cleared. Revoking the waiver then removed it from their list, reason and all. Should a
   waiver be able to name a term, and a revoked one be kept?
5. **The release before this one ignores a companion's minimum.** Run on today's database, as in a rollback
   or beside a newer copy, it started without complaint, and showed a course as cleared whose companion
   needed a C and had an F. Should a migration keep it from starting?
6. **Any registrar can waive in an adviser's name.** A second registrar got 403 for a waiver, issued
   themselves the adviser's token, and got 201. The waiver names the adviser, whose own token then got 401.
   Is every registrar trusted that far?

Two small things:
- Large sheets are quicker one at a time. 200 corrections of about 750 grades each took 22 s in turn, and
  37 s at 16 at once. At 64 at once, 15 to 18 of them got 503, after up to 30 s. In the run that was
  checked, those had saved nothing. 200 sheets of 30 or 150 grades at once all succeeded.
- `/healthz` answers 200 while the database can't be reached, and the other routes tried answer 503.
