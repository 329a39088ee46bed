"""The events of semester.py's year. Each is chosen at random, and happens both on the server and in
the model, which `compare` then holds against each other.
"""
import itertools
import random
from datetime import timedelta

from model import LETTERS, Catalog, Student
from service import ADMIN, STARTS, TERMS, add_person, at_once, audit, call, every_page

COURSES = tuple(f"C{i}" for i in range(8))
rng = random.Random(1)


def random_rule(course, depth=2):
    other = rng.choice([code for code in COURSES if code != course])
    minimum = rng.choice(LETTERS[1:7])
    if depth and rng.random() < 0.7:
        parts = [random_rule(course, depth - 1) for _ in range(2)]
        return {"type": rng.choice(["all_of", "any_of", "any_of"]), "rules": parts}
    return rng.choice([
        {"type": "course", "course": other, "min_grade": minimum},
        {"type": "together", "course": other},
        {"type": "together", "course": other, "min_grade": minimum},
        {"type": "credits", "at_least": rng.randrange(10), "min_grade": minimum},
    ])


class School:
    def __init__(self, department, instructor, add_course, student_count):
        self.department, self.instructor = department, instructor
        self.catalog = Catalog({course: 1 + i % 4 for i, course in enumerate(COURSES)})
        for course, credits in self.catalog.credits.items():
            add_course(course, credits, TERMS)
        for course in COURSES[2:]:
            for name in ["one", "two"]:
                rule = random_rule(course)
                saved = call(department, "PUT", f"/courses/{course}/requirements/{name}", {"rule": rule})
                self.catalog.rules[course].append((saved["id"], rule))

        people = sorted(at_once(add_person, ["student"] * student_count))
        self.students = [Student(id, token, self.catalog) for id, token in people]

    def register(self, count):
        """Registers each student for that many more courses."""
        wishes = []
        for student in self.students:
            offerings = [key for key in itertools.product(TERMS, COURSES) if key not in student.past]
            for key in rng.sample(offerings, count):
                student.enroll(key)
                wishes.append((student, *key))
        rng.shuffle(wishes)
        at_once(lambda wish: call(wish[0].token, "POST", f"/students/{wish[0].id}/enrollments",
                                  {"term": wish[1], "course": wish[2]}), wishes)

    def waive(self, count):
        """Gives each student their waivers, of that many requirements."""
        _, adviser = add_person("adviser")
        requirement_ids = [id for each in self.catalog.rules.values() for id, _ in each]
        for student in self.students:
            student.waived = rng.sample(requirement_ids, count)
        at_once(lambda student: [
            call(adviser, "POST", f"/students/{student.id}/waivers",
                 {"requirement_id": each, "reason": "why"})
            for each in student.waived
        ], self.students)

    def post_grades(self, term, share):
        """Grades that share of the term's enrollments, or corrects them."""
        sheets = {course: [] for course in COURSES}
        for student in self.students:
            for (when, course), grades in student.past.items():
                if when == term and (when, course) not in student.withdrawn and rng.random() < share:
                    grades.append(rng.choice(LETTERS[:8] + ["P", "NP"]))
                    sheets[course].append({"student_id": student.id, "grade": grades[-1]})
        at_once(lambda course: call(self.instructor, "POST", f"/terms/{term}/courses/{course}/grades",
                                    {"grades": sheets[course]}), COURSES)

    def remove_grades(self, count):
        """Removes up to that many of each student's grades."""
        for student in self.students:
            graded = [key for key, grades in student.past.items() if grades[-1]]
            for key in rng.sample(graded, min(count, len(graded))):
                student.forget_grades(key)
                call(ADMIN, "DELETE", f"/students/{student.id}/enrollments/{student.ids[key]}/grade")

    def withdraw_or_reinstate(self, count):
        """Withdraws every other student from that many ungraded courses, or undoes it."""
        for student in self.students[::2]:
            ungraded = [key for key, grades in student.past.items() if not grades[-1]]
            for key in rng.sample(ungraded, min(count, len(ungraded))):
                student.withdrawn ^= {key}
                call(ADMIN, "PUT" if key in student.withdrawn else "DELETE",
                     f"/students/{student.id}/enrollments/{student.ids[key]}/withdrawal")

    def change_transfers(self):
        """Makes two changes to every third student's transfers."""
        for student in self.students[::3] * 2:
            change_transfer(student, rng.choice(COURSES))

    def correct_credits(self):
        for course in COURSES:
            credits = self.catalog.credits[course] = rng.randrange(6)
            call(self.department, "PATCH", f"/courses/{course}", {"credits": credits})

    def compare(self):
        """Compares every file and list with the model, and returns the audit's findings by key."""
        blocked, seen = {}, set()
        for student in self.students:
            shown = compare_enrollments(student)
            compare_transcript(student)
            seen |= {e["status"] for e in shown}
            blocked |= {
                (student.id, e["term"], e["course"]): e | {
                    "student_id": student.id,
                    "student_name": "student",
                    "is_lost_to_grades": student.is_lost_to_grades((e["term"], e["course"])),
                }
                for e in shown if e["status"] == "blocked"
            }

        assert seen >= {"cleared", "provisional", "blocked"}
        assert audit() == list(blocked.values())
        for term in TERMS:
            assert audit(f"&term={term}") == [e for e in blocked.values() if e["term"] == term]
            compare_ungraded(self.students, term)
        return blocked


def change_transfer(student, course):
    """Transfers a course, from a term's first day or the day before, or removes its transfer."""
    path = f"/students/{student.id}/transfers"
    for each in student.transfers:
        if each["course"] == course:
            student.transfers.remove(each)
            return call(ADMIN, "DELETE", f"{path}/{each['id']}")
    sent = {
        "course": course,
        "grade": rng.choice(LETTERS[1:8] + ["P"]),
        "institution": "Elsewhere",
        "finished_on": str(rng.choice(list(STARTS.values())) - timedelta(days=rng.choice([1, 0]))),
    }
    student.transfers.append(sent | {"id": call(ADMIN, "POST", path, sent)["id"]})


def compare_enrollments(student):
    """Returns the student's list, and notes its ids, which withdrawals and removals need."""
    shown = call(student.token, "GET", f"/students/{student.id}/enrollments")["items"]
    assert len(shown) == len(student.past) and student.statuses() == {
        (e["term"], e["course"]): (e["grade"], e["status"], [
            (each["id"], each["status"], each["is_waived"]) for each in e["requirements"]
        ])
        for e in shown
    }, student.id
    student.ids = {(e["term"], e["course"]): e["id"] for e in shown}
    return shown


def compare_transcript(student):
    transcript = call(student.token, "GET", f"/students/{student.id}/transcript")
    lines = [(e["course"], e["best_grade"], e["credits"], e["is_transfer"])
             for e in transcript["courses"]]
    assert sorted(lines) == student.transcript(), student.id
    assert transcript["credits"] == sum(credits for _, _, credits, _ in lines), student.id


def compare_ungraded(students, term):
    ungraded = every_page(ADMIN, f"/terms/{term}/ungraded")
    assert [(e["id"], e["student_id"], e["course"]) for e in ungraded] == sorted(
        (student.ids[when, course], student.id, course)
        for student in students for (when, course), grade in student.taken().items()
        if when == term and not grade
    )
