#!/usr/bin/env python3
"""Tries a student who has transferred a whole catalog, and the largest sheet that a request holds."""
from service import ADMIN, TERMS, add_person, at_once, audit, call, every_page, run


def longest_record(department, instructor, add_course):
    """Nothing limits transfers or withdrawals, so this student has thousands."""
    catalog = [f"T{i:031}" for i in range(5000)]
    offered = catalog[:300]
    at_once(lambda code: add_course(code, 1, TERMS[-1:] if code in offered else []), catalog)
    id, token = add_person("student")
    path = f"/students/{id}"

    def enroll(course):
        return call(token, "POST", f"{path}/enrollments", {"term": TERMS[-1], "course": course})

    for course in offered[41:]:
        call(ADMIN, "PUT", f"{path}/enrollments/{enroll(course)['id']}/withdrawal")
    for course in catalog:
        call(ADMIN, "POST", f"{path}/transfers",
             {"course": course, "grade": "P", "institution": "é" * 200, "finished_on": "2020-06-01"})

    # Each of 40 courses needs the next, and the last one needs a course that's never taken.
    for course, following in zip(offered[:40], offered[1:]):
        rules = [{"type": "credits", "at_least": 1000, "min_grade": "C"},
                 {"type": "together", "course": following}]
        call(department, "PUT", f"/courses/{course}/requirements/next",
             {"rule": {"type": "all_of", "rules": rules}})
        assert enroll(course)["status"] == "blocked"

    assert [[other["course"] for other in each["falls_with"]] for each in audit()] \
        == [[course] for course in offered[1:40]] + [[]]

    transcript = call(token, "GET", f"{path}/transcript")
    assert transcript["credits"] == len(catalog) == len(transcript["courses"])
    assert all(line["best_grade"] == "P" and line["is_transfer"] for line in transcript["courses"])

    assert [each["course"] for each in every_page(token, f"{path}/transfers")] == catalog

    call(department, "PATCH", f"/courses/{catalog[-1]}", {"credits": 1000})
    assert call(token, "GET", f"{path}/transcript")["credits"] == len(catalog) + 999


def largest_sheet(department, instructor, add_course):
    """A class of 1,700 gets P, which is corrected to NP and then removed. One more has withdrawn."""
    add_course("BIG", 1, TERMS[:1])

    def add_student(_):
        return call(ADMIN, "POST", "/accounts", {"name": "student", "role": "student"})["id"]

    def enroll(id):
        wish = {"term": TERMS[0], "course": "BIG"}
        return id, call(ADMIN, "POST", f"/students/{id}/enrollments", wish)["id"]

    def ungraded():
        return [each["id"] for each in every_page(ADMIN, f"/terms/{TERMS[0]}/ungraded")]

    (leaver, enrollment), *rest = at_once(enroll, at_once(add_student, range(1701)))
    call(ADMIN, "PUT", f"/students/{leaver}/enrollments/{enrollment}/withdrawal")
    assert ungraded() == sorted(enrollment for _, enrollment in rest)
    for grade in ["P", "NP"]:
        call(instructor, "POST", f"/terms/{TERMS[0]}/courses/BIG/grades",
             {"grades": [{"student_id": id, "grade": grade} for id, _ in rest]})
        for id, expected in [(leaver, "W"), (rest[0][0], grade), (rest[-1][0], grade)]:
            assert call(ADMIN, "GET", f"/students/{id}/enrollments")["items"][0]["grade"] == expected

    assert ungraded() == []
    at_once(lambda each: call(ADMIN, "DELETE", f"/students/{each[0]}/enrollments/{each[1]}/grade"), rest)
    assert ungraded() == sorted(enrollment for _, enrollment in rest)


run(longest_record, largest_sheet)
