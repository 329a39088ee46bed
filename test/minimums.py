#!/usr/bin/env python3
"""Tries the longest chain of companions with minimums, on the largest rules that the limits allow."""
from service import TERMS, add_person, audit, call, run, write_largest_rules

LOW_GRADES = "C- D+ D D- NP F".split()


def longest_chain(department, instructor, add_course):
    """Each of 40 courses needs a C in the next, and in the last one, whose grade then sinks."""
    term, chain = TERMS[0], [f"M{i:02}" for i in range(41)]
    for course in chain:
        add_course(course, 1, [term])

    def at_c(course):
        return {"type": "together", "course": course, "min_grade": "C"}

    write_largest_rules(department, chain, filler=at_c(chain[-1]), link=at_c)

    id, token = add_person("student")
    path = f"/students/{id}/enrollments"

    def grade_last(grade):
        call(instructor, "POST", f"/terms/{term}/courses/{chain[-1]}/grades",
             {"grades": [{"student_id": id, "grade": grade}]})

    def statuses():
        return [each["status"] for each in call(token, "GET", path)["items"]]

    for course in chain[1:]:
        call(token, "POST", path, {"term": term, "course": course})
    assert statuses() == ["provisional"] * 39 + ["cleared"] and audit() == []

    # The grade makes room in the quota for the first course.
    grade_last("C")
    call(token, "POST", path, {"term": term, "course": chain[0]})
    assert statuses() == ["provisional"] * 39 + ["cleared", None] and audit() == []

    for grade in LOW_GRADES:
        grade_last(grade)
    assert statuses() == ["blocked"] * 40 + [None]
    assert [(each["course"], each["is_lost_to_grades"], each["falls_with"]) for each in audit()] \
        == [(course, True, []) for course in chain[:-1]]


run(longest_chain)
