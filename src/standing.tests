import ./record { Transfer, Waiver }
import ./rules { all_of, any_of, credits, passed, together }
import ./catalog

fn finished(course: Str, term: Int, grade: Grade) -> Enrollment {
  Enrollment { course, term_start: term, grade }
}

// The requirements are numbered from 100 times the term.
fn taking(course: Str, term: Int, needs: [Rule] = []) -> Enrollment {
  requirements = List.filled_by(needs.size, i => {
    Requirement { id: 100 * term + i, name: "r{i}", rule: Frozen.of(needs[i]) }
  })

  Enrollment { course, term_start: term, grade: none, requirements }
}

// Student 1's record, in which every course is worth 4 credits.
fn record_of(enrollments: [Enrollment], waivers: [Waiver] = []) -> Record {
  worth: Map<Text, catalog.Credits> = Map.of(enrollments, each => (each.course, catalog.Credits(4)))
  Record { student_id: 1, enrollments, credits: worth, waivers }
}

// The statuses of the unfinished enrollments.
fn judged(enrollments: [Enrollment], waivers: [Waiver] = []) -> List<Status> {
  statuses(record_of(enrollments, waivers)).filter_map(status => status)
}

test "a prerequisite is provisional until its grade clears or blocks it" {
  next = taking("B", 2, [passed("A", :c)])
  expect judged([next]) == [:blocked]
  expect judged([next, taking("A", 1)]) == [:provisional, :cleared]
  expect judged([next, finished("A", 1, :c)]) == [:cleared]
  expect judged([next, finished("A", 1, :c_minus)]) == [:blocked]
}

test "a prerequisite in the same term or a later one doesn't count" {
  (next, term) = (taking("B", 2, [passed("A")]), each(2, 3))
  expect judged([next, each(taking("A", term), finished("A", term, :a))])[0] == :blocked
}

test "all-of takes its worst part, and any-of its best" {
  history = [finished("DONE", 1, :b), taking("OPEN", 1), finished("FAILED", 1, :f)]
  parts = [passed("DONE"), passed("OPEN"), passed("FAILED")]
  (i, j) = (each(0..3), each(0..3))
  pair = [parts[i], parts[j]]
  expect judged([taking("X", 2, [all_of(pair)])] + history)[0] == Status.all[max(i, j)]
  expect judged([taking("X", 2, [any_of(pair)])] + history)[0] == Status.all[min(i, j)]
}

test "a repeated course counts at its best grade" {
  next = taking("B", 3, [passed("A", :c)])
  expect judged([next, finished("A", 1, :b), finished("A", 2, :f)]) == [:cleared]
  expect judged([next, finished("A", 1, :f), finished("A", 2, :b)]) == [:cleared]
  expect judged([next, finished("A", 1, :b), taking("A", 2)])[0] == :cleared
  expect judged([next, finished("A", 1, :d), taking("A", 2)])[0] == :provisional
}

test "a repeated course gives its credits once, and a failed one gives none" {
  history = [finished("A", 1, :d), finished("A", 2, :b), taking("A", 3), finished("B", 1, :f)]
  expect judged([taking("X", 4, [credits(4, :b)])] + history)[0] == :cleared
  expect judged([taking("X", 4, [credits(4, :b_plus)])] + history)[0] == :provisional
  expect judged([taking("X", 4, [credits(5)])] + history)[0] == :blocked
}

test "P does as well as a C in course and credits rules, and NP as an F" {
  (pass, like) = each((Grade.p, Grade.c), (Grade.np, Grade.f))
  minimum = grades.PassingLetter.of(each(Grade.all)) else return
  next = taking("B", 2, [each(passed("A", minimum), credits(4, minimum))])
  expect judged([next, finished("A", 1, pass)]) == judged([next, finished("A", 1, like)])
}

test "a P and a C- in one course meet a C, whichever came first" {
  (first, second) = each((Grade.p, Grade.c_minus), (Grade.c_minus, Grade.p))
  history = [finished("A", 1, first), finished("A", 2, second)]
  expect judged([taking("B", 3, [passed("A", :c), credits(4, :c)])] + history) == [:cleared]
  expect judged([taking("B", 3, [credits(5)])] + history) == [:blocked]
}

test "courses that require each other stand and fall together" {
  pair = [taking("LAB", 2, [together("B")]), taking("B", 2, [together("LAB"), passed("A")])]
  expect judged(pair + [finished("A", 1, :c)]) == [:cleared, :cleared]
  expect judged(pair + [taking("A", 1)]) == [:provisional, :provisional, :cleared]
  expect judged(pair + [finished("A", 1, :f)]) == [:blocked, :blocked]
}

test "a companion has to be in the same term, where its grade doesn't matter" {
  lab = taking("LAB", 2, [together("B")])
  expect judged([lab, finished("B", 2, each(:f, :np))]) == [:cleared]
  expect judged([lab, each(finished("B", 1, :a), taking("B", 3))])[0] == :blocked
}

test "a companion with a minimum is awaited, and then its grade clears or blocks" {
  theory = taking("B", 2, [together("A", :c)])
  expect judged([theory]) == [:blocked]
  expect judged([theory, taking("A", 2)]) == [:provisional, :cleared]
  expect judged([theory, taking("A", 2, [passed("Z")])]) == [:blocked, :blocked]
  expect judged([theory, finished("A", 2, each(:p, :c, :a_plus))]) == [:cleared]
  expect judged([theory, finished("A", 2, each(:w, :f, :np, :c_minus))]) == [:blocked]
}

test "a companion's minimum is met by the same grades as a prerequisite's" {
  grade = each(Grade.all)
  minimum = grades.PassingLetter.of(each(Grade.all)) else return
  expect judged([taking("B", 2, [together("A", minimum)]), finished("A", 2, grade)])
    == judged([taking("B", 2, [passed("A", minimum)]), finished("A", 1, grade)])
}

test "no other attempt makes up for a companion's low grade" {
  pair = [taking("B", 2, [together("A", :c)]), finished("A", 2, :d)]
  term = each(1, 3)
  expect judged(pair + [each(finished("A", term, :a), taking("A", term))])[0] == :blocked
  expect judged_with_transfer(pair, term, :a) == :blocked
}

test "courses that each need a minimum in the other wait, and neither is blocked" {
  (a, b) = (taking("A", 1, [together("B", :c)]), taking("B", 1, [together("A", each(:c, none))]))
  expect judged([a, b]) == [:provisional, :provisional]
  expect judged([a, finished("B", 1, :c)]) == [:cleared]
  expect judged([a, finished("B", 1, :d)]) == [:blocked]
}

test "a withdrawal meets nothing, and is nobody's companion" {
  next = taking("B", 2, [each(passed("A"), credits(1), together("A"))])
  expect judged([next, finished("A", 1, :w), finished("A", 2, :w)]) == [:blocked]
  expect dragged([next, finished("A", 1, :w), finished("A", 2, :w)]) == [[], [], []]
}

test "a withdrawal from a repeat doesn't undo a pass" {
  history = [finished("A", 1, :c), finished("A", 2, :w)]
  expect judged([taking("B", 3, [passed("A", :c), credits(4)])] + history) == [:cleared]
}

test "a blocked course can't be relied on in a later term" {
  chain = [taking("C", 3, [passed("B")]), taking("B", 2, [passed("A")])]
  expect judged(chain + [finished("A", 1, :a)]) == [:provisional, :cleared]
  expect judged(chain + [finished("A", 1, :f)]) == [:blocked, :blocked]
}

test "a waiver covers one requirement of one student" {
  next = taking("C", 2, [passed("A"), passed("B")])
  first = Waiver { student_id: 1, requirement_id: 200 }
  expect judged([next], [first]) == [:blocked]
  expect judged([next, finished("B", 1, :c)], [first]) == [:cleared]
  expect judged([next, finished("B", 1, :c)], [Waiver { ..first, student_id: 2 }]) == [:blocked]

  // It doesn't stand in for the course anywhere else.
  later = taking("D", 3, [any_of([passed("A"), credits(9)])])
  expect judged([later, next, finished("B", 1, :c)], [first]) == [:blocked, :cleared]
}

// The status of the first enrollment, if A was also passed elsewhere.
fn judged_with_transfer(
  enrollments: [Enrollment],
  finished: Int,
  grade: grades.PassingGrade,
) -> Status? {
  var record = record_of(enrollments)
  record.transfers = [Transfer { course: "A", finished, grade }]
  record.credits["A"] = 4
  statuses(record)[0]
}

test "a transfer counts in later terms, at its grade, and never as a companion" {
  next = taking("B", 2, [each(passed("A", :c), credits(4, :c))])
  expect judged_with_transfer([next], 1, each(:p, :c)) == :cleared
  expect judged_with_transfer([next], 1, :c_minus) == :blocked
  expect judged_with_transfer([next], each(2, 3), :a) == :blocked
  expect judged_with_transfer([taking("B", 2, [together("A")])], each(1, 2, 3), :a) == :blocked
}

test "a course that's transferred and taken here counts once, at the better grade" {
  (here, elsewhere) = each((Grade.b, Grade.d), (Grade.d, Grade.b), (Grade.w, Grade.b))
  attempt = finished("A", 1, here)
  expect judged_with_transfer([taking("B", 2, [credits(4, :b)]), attempt], 1, elsewhere) == :cleared
  expect judged_with_transfer([taking("B", 2, [credits(5)]), attempt], 1, elsewhere) == :blocked
}

expect judged([]).is_empty()

// What each enrollment falls with.
fn dragged(enrollments: [Enrollment]) -> List<List<Size>> {
  record = record_of(enrollments)
  List.filled_by(enrollments.size, at => falls_with(record, statuses(record), at))
}

test "a companion falls with the course that lost its prerequisite, and not the reverse" {
  lab = taking("LAB", 2, [together("B")])
  lecture = taking("B", 2, [together("LAB"), passed("A")])
  later = taking("C", 3, [passed("B")])
  expect dragged([lab, lecture, later, finished("A", 1, :f)]) == [[1], [], [1], []]
}

test "an enrollment doesn't fall with a blocked course that it can do without" {
  (a, b) = (taking("A", 1, [passed("Z")]), taking("B", 1, [passed("Z")]))
  optional = any_of([passed("A"), passed("DONE")])
  hopeless = any_of([all_of([passed("A"), passed("Z")]), passed("B")])
  next = taking("C", 2, [optional, hopeless])
  expect dragged([a, b, finished("DONE", 1, :c), next])[3] == [1]
}

test "an enrollment that needs credits falls with the courses that would have added some" {
  (repeat, fresh) = (taking("A", 2, [passed("Z")]), taking("B", 2, [passed("Z")]))
  expect dragged([finished("A", 1, :c), repeat, fresh, taking("C", 3, [credits(8)])])[3] == [2]
}

test "an enrollment that needs credits doesn't fall with a course that's worth none" {
  (lecture, lab) = (taking("A", 1, [passed("Z")]), taking("LAB", 1, [passed("Z")]))
  var record = record_of([lecture, lab, taking("C", 2, [credits(4)])])
  record.credits["LAB"] = 0
  expect falls_with(record, statuses(record), 2) == [0]
}

// ## Generated records
// There are few courses and terms, so that enrollments often rely on one another.

type Subject = a | b | c
type Term = Int where 1 <= it <= 3
type Need = after(Subject) | beside(Subject) | beside_at_c(Subject) | eight_credits

// A requirement is any of some alternatives, each of which is all of some needs.
data Sample { subject: Subject, term: Term, grade: Grade?, requirements: List<List<List<Need>>> }

fn Subject.code(self) -> catalog.Code { @name.upper_ascii() }

fn Need.rule(self) -> Rule {
  match self {
    :after(subject) => passed(subject.code(), :c)
    :beside(subject) => together(subject.code())
    :beside_at_c(subject) => together(subject.code(), :c)
    :eight_credits => credits(8)
  }
}

fn Sample.enrollment(self) -> Enrollment {
  needs = @requirements.map(ways => any_of(ways.map(way => all_of(way.map(need => need.rule())))))
  Enrollment { ..taking(@subject.code(), @term, needs), grade: @grade }
}

test "an enrollment has the status of its worst requirement" (samples: List<Sample>) {
  record = record_of(samples.map(sample => sample.enrollment()))
  found = statuses(record)
  for at in 0..found.size {
    status = found[at] else continue
    parts = requirement_statuses(record, found, at)

    expect status == (parts.max_by(part => Int(part)) else Status.cleared)
  }
}

// Whether it sets a minimum for `other`, as its companion.
fn Sample.needs_grade_of(self, other: Sample) -> Bool {
  other.term == @term
    and @requirements.any(ways => ways.any(way => way.has(:beside_at_c(other.subject))))
}

test "nothing is provisional once the grades that matter are posted" (samples: List<Sample>) {
  unfinished = samples.filter(sample => sample.grade is none)
  record = record_of(samples.map(sample => sample.enrollment()))
  for at, status in statuses(record) {
    term = samples[at].term
    is_waiting = unfinished.any(other => {
      other.term < term or unfinished.any(each => each.term == term and each.needs_grade_of(other))
    })

    expect is_waiting or status != :provisional
  }
}

test "withdrawing has the same effect on other courses as dropping" (samples: List<Sample>) {
  enrollments = samples.map(sample => sample.enrollment())
  for at, leaving in enrollments {
    (before, after) = (copy enrollments[..at], copy enrollments[at + 1..])
    expect judged(before + [finished(leaving.course, leaving.term_start, :w)] + after)
      == judged(before + after)
  }
}

// Generated records seldom have one enrollment that drags down another, so this tries every small
// record of three unfinished courses.
test "an enrollment stands again if those that it falls with do" {
  needs = [
    credits(0),
    credits(8),
    passed("Z"),
    passed("A"),
    together("B"),
    together("C", :c),
    any_of([together("A"), passed("C")]),
    all_of([together("C"), passed("B")]),
  ]
  record = record_of(["A", "B", "C"].map(course => {
    taking(course, each(1, 2), [needs[each(0..needs.size)]])
  }))

  found = statuses(record)
  for at in 0..found.size {
    fallen = falls_with(record, found, at)
    if fallen.is_empty() { continue }
    var mended = copy record
    for other_at in fallen { mended.enrollments[other_at].requirements = [] }
    expect found[at] == :blocked and statuses(mended)[at] != :blocked
  }
}
