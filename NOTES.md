# Notes

## Open questions
- **Is a companion in the same term "an unfinished course"?** We assume that it isn't, since the
  rule asks only that the student takes it, and no grade in it can change that. So a lecture and its
  lab are cleared once the prerequisites of both are finished, and provisional while either one waits
  for an earlier term's grade. On the other reading, they would be provisional until they were over.
- **Does last year's pass stand in for a companion?** We assume that "together" means the same term.
  A department that accepts an earlier pass can say so with an any-of group.
- **Does a waiver outlast a change to its requirement?** We assume that it doesn't, since the adviser
  never saw the new rule.

## Rules that must always hold
1. An enrollment that relies on an unfinished course is never shown as cleared. So no grade that is
   still to come can take away a clearance.
2. Nobody is blocked who could still qualify, even where two courses each require the other.
3. The registrar's list has every enrollment that no longer stands, including the companions and
   later courses that fall with it.
4. A repeated course contributes its credits once, at its best grade.
5. A waiver covers only the named student and the named requirement.
6. Only a course's department writes its requirements, only its instructor grades it, and only an
   adviser waives anything. A student never sees or changes another student's record.
