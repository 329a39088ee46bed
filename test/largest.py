#!/usr/bin/env python3
"""Tries the largest rules and the longest chain that the limits allow, on one student and then on a
whole page of them.
"""
from service import TERMS, add_person, at_once, audit, call, run, write_largest_rules

ALWAYS_MET = {"type": "credits", "at_least": 0}


def add_chain(letter, add_course):
    chain = [f"{letter}{i:02}" for i in range(41)]
    for course in chain:
        add_course(course, 1, TERMS[-2:])
    return chain


def together(course):
    return {"type": "together", "course": course}


def largest_file(department, instructor, add_course):
    """A student takes all of a chain but its last course, so all 40 are blocked."""
    chain = add_chain("X", add_course)
    write_largest_rules(department, chain, filler=ALWAYS_MET, link=together)
    id, token = add_person("student")

    def enroll(term, course):
        call(token, "POST", f"/students/{id}/enrollments", {"term": term, "course": course})

    # The same chain is graded in the term before, so the audit has as much again to take back.
    for course in chain[:-2]:
        enroll(TERMS[-1], course)
    for course in chain[:-1]:
        enroll(TERMS[-2], course)
        call(instructor, "POST", f"/terms/{TERMS[-2]}/courses/{course}/grades",
             {"grades": [{"student_id": id, "grade": "F"}]})
    enroll(TERMS[-1], chain[-2])

    found = [each for each in audit() if each["student_id"] == id]
    assert [[other["course"] for other in each["falls_with"]] for each in found] \
        == [[course] for course in chain[1:-1]] + [[]]
    assert not any(each["is_lost_to_grades"] for each in found)


def largest_page(department, instructor, add_course):
    """200 students do the same, and the first 40 have failed the chain since they registered."""
    chain = add_chain("Y", add_course)
    students = sorted(at_once(add_person, ["student"] * 200))

    def enroll(some, term, course):
        at_once(lambda student: call(student[1], "POST", f"/students/{student[0]}/enrollments",
                                     {"term": term, "course": course}), some)

    for course in chain[:-2]:
        enroll(students, TERMS[-1], course)
    for course in chain[:-1]:
        enroll(students[:40], TERMS[-2], course)
        call(instructor, "POST", f"/terms/{TERMS[-2]}/courses/{course}/grades",
             {"grades": [{"student_id": id, "grade": "F"} for id, _ in students[:40]]})
    enroll(students, TERMS[-1], chain[-2])
    write_largest_rules(department, chain, filler=ALWAYS_MET, link=together)

    found = [(e["student_id"], e["course"]) for e in audit(limit=200) if e["course"] in chain]
    assert found == [(id, course) for id, _ in students for course in chain[:-1]]


run(largest_file, largest_page)
