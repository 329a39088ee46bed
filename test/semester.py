#!/usr/bin/env python3
"""Runs a busy year through the built server, and compares its answers with a plain model."""
import itertools
import random
from datetime import timedelta

from service import ADMIN, STARTS, TERMS, add_person, at_once, audit, call, every_page, run

LETTERS = "F D- D D+ C- C C+ B- B B+ A- A A+".split()
RANKS = "W F NP D- D D+ C- P C C+ B- B B+ A- A A+".split()  # A transcript's order.
COURSES = {f"C{i}": 1 + i % 4 for i in range(8)}
rng = random.Random(1)


def random_rule(course, depth=2):
    other = rng.choice([code for code in COURSES if code != course])
    minimum = rng.choice(LETTERS[1:7])
    if depth and rng.random() < 0.7:
        parts = [random_rule(course, depth - 1) for _ in range(2)]
        return {"type": rng.choice(["all_of", "any_of", "any_of"]), "rules": parts}
    return rng.choice([
        {"type": "course", "course": other, "min_grade": minimum},
        {"type": "together", "course": other},
        {"type": "together", "course": other, "min_grade": minimum},
        {"type": "credits", "at_least": rng.randrange(10), "min_grade": minimum},
    ])


def meets(grade, minimum):
    letter = {"P": "C", "NP": "F"}.get(grade, grade)
    return LETTERS.index(letter) >= LETTERS.index(minimum)


def holds(rule, term, standing, taken, ending, transfers):
    if rule["type"] in ("all_of", "any_of"):
        parts = (holds(part, term, standing, taken, ending, transfers) for part in rule["rules"])
        return all(parts) if rule["type"] == "all_of" else any(parts)
    if rule["type"] == "together":
        key = (term, rule["course"])
        return key in standing and (
            "min_grade" not in rule or meets(taken[key] or ending, rule["min_grade"]))
    passed = {
        course for when, course in standing
        if TERMS.index(when) < TERMS.index(term)
        and meets(taken[when, course] or ending, rule["min_grade"])
    } | {
        each["course"] for each in transfers
        if str(STARTS[term]) > each["finished_on"] and meets(each["grade"], rule["min_grade"])
    }
    if rule["type"] == "course":
        return rule["course"] in passed
    return sum(COURSES[course] for course in passed) >= rule["at_least"]


def status(is_certain, is_possible):
    return "cleared" if is_certain else "provisional" if is_possible else "blocked"


class Student:
    """The model of one student. An enrollment's key is its term and its course."""

    def __init__(self, id, token, rules):
        self.id, self.token, self.rules, self.waived = id, token, rules, []
        self.past = {}  # Every grade that each enrollment has had, beginning with None.
        self.seen = {}  # For each enrollment, how far each of those lists went when it was made.
        self.ids, self.withdrawn, self.transfers = {}, set(), []

    def enroll(self, key):
        self.seen[key] = {other: len(grades) - 1 for other, grades in self.past.items()}
        self.past[key] = [None]

    def forget_grades(self, key):
        """Makes it as though the enrollment had never been graded."""
        self.past[key] = [None]
        for seen in self.seen.values():
            seen.pop(key, None)

    def taken(self):
        """A withdrawn enrollment counts as dropped, so it's left out."""
        return {key: grades[-1] for key, grades in self.past.items() if key not in self.withdrawn}

    def met(self, key, standing, taken, ending):
        return [id in self.waived or holds(rule, key[0], standing, taken, ending, self.transfers)
                for id, rule in self.rules[key[1]]]

    def survivors(self, taken, ending):
        """The enrollments that stand, if every unfinished course ends with the grade `ending`."""
        standing, before = set(taken), None
        while standing != before:
            standing, before = {
                key for key in standing if taken[key] or all(self.met(key, standing, taken, ending))
            }, standing
        return standing

    def statuses(self):
        """Each enrollment's grade, its status, and the status of each of its requirements."""
        taken = self.taken()
        certain, possible = (self.survivors(taken, ending) for ending in ["F", "A+"])
        return {
            key: (grade, None, []) if grade else (None, status(key in certain, key in possible), [
                (id, status(is_certain, is_possible), id in self.waived)
                for (id, _), is_certain, is_possible in zip(
                    self.rules[key[1]],
                    self.met(key, certain, taken, "F"),
                    self.met(key, possible, taken, "A+"),
                )
            ])
            for key, grade in taken.items()
        } | {key: ("W", None, []) for key in self.withdrawn}

    def is_lost_to_grades(self, key):
        """Tries every way of taking back grades that were posted since the enrollment was made."""
        taken = self.taken()
        choices = [set(self.past[other][self.seen[key].get(other, 0):]) for other in taken]
        return any(key in self.survivors(dict(zip(taken, grades)), "A+")
                   for grades in itertools.product(*choices))

    def transcript(self):
        here = [(course, grade) for (_, course), grade in self.taken().items() if grade]
        here += [(course, "W") for _, course in self.withdrawn]
        elsewhere = [(each["course"], each["grade"]) for each in self.transfers]
        best = dict(sorted(here + elsewhere, key=lambda attempt: RANKS.index(attempt[1])))
        return sorted(
            (course, grade, 0 if grade in ("W", "F", "NP") else COURSES[course],
             (course, grade) not in here)
            for course, grade in best.items()
        )


def compare(students):
    """Compares every file and list with the model, and returns the audit's findings by key."""
    blocked, seen = {}, set()
    for student in students:
        path = f"/students/{student.id}"
        shown = call(student.token, "GET", f"{path}/enrollments")["items"]
        assert len(shown) == len(student.past) and student.statuses() == {
            (e["term"], e["course"]): (e["grade"], e["status"], [
                (each["id"], each["status"], each["is_waived"]) for each in e["requirements"]
            ])
            for e in shown
        }, student.id
        student.ids = {(e["term"], e["course"]): e["id"] for e in shown}
        seen |= {e["status"] for e in shown}
        blocked |= {
            (student.id, e["term"], e["course"]): e | {
                "student_id": student.id,
                "student_name": "student",
                "is_lost_to_grades": student.is_lost_to_grades((e["term"], e["course"])),
            }
            for e in shown if e["status"] == "blocked"
        }

        transcript = call(student.token, "GET", f"{path}/transcript")
        lines = [(e["course"], e["best_grade"], e["credits"], e["is_transfer"])
                 for e in transcript["courses"]]
        assert sorted(lines) == student.transcript(), student.id
        assert transcript["credits"] == sum(credits for _, _, credits, _ in lines), student.id

    assert seen >= {"cleared", "provisional", "blocked"}
    assert audit() == list(blocked.values())
    for term in TERMS:
        assert audit(f"&term={term}") == [e for e in blocked.values() if e["term"] == term]
        ungraded = every_page(ADMIN, f"/terms/{term}/ungraded")
        assert [(e["id"], e["student_id"], e["course"]) for e in ungraded] == sorted(
            (student.ids[when, course], student.id, course)
            for student in students for (when, course), grade in student.taken().items()
            if when == term and not grade
        )
    return blocked


def busy_year(department, instructor, add_course):
    for code, credits in COURSES.items():
        add_course(code, credits, TERMS)
    rules = {course: [] for course in COURSES}
    for course in list(COURSES)[2:]:
        for name in ["one", "two"]:
            rule = random_rule(course)
            path = f"/courses/{course}/requirements/{name}"
            rules[course].append((call(department, "PUT", path, {"rule": rule})["id"], rule))

    students = [Student(*person, rules) for person in sorted(at_once(add_person, ["student"] * 120))]

    def register(count):
        wishes = []
        for student in students:
            offerings = [key for key in itertools.product(TERMS, COURSES) if key not in student.past]
            for key in rng.sample(offerings, count):
                student.enroll(key)
                wishes.append((student, *key))
        rng.shuffle(wishes)
        at_once(lambda wish: call(wish[0].token, "POST", f"/students/{wish[0].id}/enrollments",
                                  {"term": wish[1], "course": wish[2]}), wishes)

    def post_grades(term, share):
        """Grades that share of the term's enrollments, or corrects them."""
        sheets = {course: [] for course in COURSES}
        for student in students:
            for (when, course), grades in student.past.items():
                if when == term and (when, course) not in student.withdrawn and rng.random() < share:
                    grades.append(rng.choice(LETTERS[:8] + ["P", "NP"]))
                    sheets[course].append({"student_id": student.id, "grade": grades[-1]})
        at_once(lambda course: call(instructor, "POST", f"/terms/{term}/courses/{course}/grades",
                                    {"grades": sheets[course]}), COURSES)

    def withdraw(student, count):
        """Withdraws the student from that many ungraded courses, or undoes it."""
        ungraded = [key for key, grades in student.past.items() if not grades[-1]]
        for key in rng.sample(ungraded, min(count, len(ungraded))):
            student.withdrawn ^= {key}
            call(ADMIN, "PUT" if key in student.withdrawn else "DELETE",
                 f"/students/{student.id}/enrollments/{student.ids[key]}/withdrawal")

    def remove_grades(student, count):
        graded = [key for key, grades in student.past.items() if grades[-1]]
        for key in rng.sample(graded, min(count, len(graded))):
            student.forget_grades(key)
            call(ADMIN, "DELETE", f"/students/{student.id}/enrollments/{student.ids[key]}/grade")

    def transfer(student):
        """Transfers a course, from a term's first day or the day before, or removes its transfer."""
        path, course = f"/students/{student.id}/transfers", rng.choice(list(COURSES))
        for each in student.transfers:
            if each["course"] == course:
                student.transfers.remove(each)
                return call(ADMIN, "DELETE", f"{path}/{each['id']}")
        sent = {
            "course": course,
            "grade": rng.choice(LETTERS[1:8] + ["P"]),
            "institution": "Elsewhere",
            "finished_on": str(rng.choice(list(STARTS.values())) - timedelta(days=rng.choice([1, 0]))),
        }
        student.transfers.append(sent | {"id": call(ADMIN, "POST", path, sent)["id"]})

    def amend_records(withdrawals):
        for student in students[::2]:
            withdraw(student, withdrawals)
        for student in students[::3] * 2:
            transfer(student)

    register(12)
    _, adviser = add_person("adviser")
    for student in students:
        student.waived = rng.sample([id for each in rules.values() for id, _ in each], 2)
    at_once(lambda student: [
        call(adviser, "POST", f"/students/{student.id}/waivers",
             {"requirement_id": each, "reason": "why"})
        for each in student.waived
    ], students)

    compare(students)
    amend_records(withdrawals=2)
    before = compare(students)
    post_grades(TERMS[0], share=1)
    after = compare(students)
    fallen = set(after) - set(before)
    assert fallen and all(after[key]["is_lost_to_grades"] for key in fallen)

    # Late registrations come between corrections, and some of the next term's grades arrive.
    post_grades(TERMS[0], share=0.3)
    register(3)
    before = compare(students)
    post_grades(TERMS[0], share=0.3)
    post_grades(TERMS[1], share=0.3)
    after = compare(students)
    fallen = set(after) - set(before)
    assert fallen and all(after[key]["is_lost_to_grades"] for key in fallen)

    # Withdrawals and transfers come and go after the grades that the audit takes back.
    amend_records(withdrawals=3)
    compare(students)

    # Grades are removed, and some of those courses are graded afresh.
    for student in students:
        remove_grades(student, 2)
    post_grades(TERMS[0], share=0.3)
    compare(students)

    # Credits are corrected, long after the attempts and transfers that earned them.
    for code in COURSES:
        COURSES[code] = rng.randrange(6)
        call(department, "PATCH", f"/courses/{code}", {"credits": COURSES[code]})
    compare(students)


run(busy_year)
