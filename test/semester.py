#!/usr/bin/env python3
"""Runs a busy year through the built server, and compares its answers with a plain model.

Then it tries the largest rules and the longest chain that the limits allow.
"""
import json
import os
import random
import subprocess
import time
import urllib.error
import urllib.request
from concurrent.futures import ThreadPoolExecutor

ADMIN = "a-token-that-only-this-script-uses"
GRADES = "F D- D D+ C- C C+ B- B B+ A- A A+".split()
TERMS = ["WINTER", "AUTUMN", "SPRING"]  # From the earliest, which isn't the order of their codes.
COURSES = {f"C{i}": 1 + i % 4 for i in range(8)}
rng = random.Random(1)
opener = urllib.request.build_opener(urllib.request.ProxyHandler({}))


def call(token, method, path, body=None):
    request = urllib.request.Request(
        os.environ["URL"] + path,
        method=method,
        data=None if body is None else json.dumps(body).encode(),
        headers={"authorization": f"Bearer {token}", "content-type": "application/json"},
    )
    try:
        with opener.open(request, timeout=120) as reply:
            return json.loads(reply.read() or "null")
    except urllib.error.HTTPError as e:
        raise AssertionError(f"{method} {path}: {e.code} {e.read()}")


def at_once(job, items):
    with ThreadPoolExecutor(8) as pool:
        return list(pool.map(job, items))


def add_person(role):
    id = call(ADMIN, "POST", "/accounts", {"name": role, "role": role})["id"]
    return id, call(ADMIN, "POST", f"/accounts/{id}/token")["token"]


def audit():
    found, after = [], 0
    while after is not None:
        page = call(ADMIN, "GET", f"/audit?limit=50&after={after}")
        found, after = found + page["items"], page["next"]
    return found


def random_rule(course, depth=2):
    other = rng.choice([code for code in COURSES if code != course])
    minimum = rng.choice(GRADES[1:7])
    if depth and rng.random() < 0.7:
        parts = [random_rule(course, depth - 1) for _ in range(2)]
        return {"type": rng.choice(["all_of", "any_of", "any_of"]), "rules": parts}
    return rng.choice([
        {"type": "course", "course": other, "min_grade": minimum},
        {"type": "together", "course": other},
        {"type": "credits", "at_least": rng.randrange(10), "min_grade": minimum},
    ])


def survivors(taken, rules, waived, ending):
    """The enrollments that stand, if every unfinished course ends with the grade `ending`."""
    def holds(rule, term, standing):
        if rule["type"] in ("all_of", "any_of"):
            parts = [holds(part, term, standing) for part in rule["rules"]]
            return all(parts) if rule["type"] == "all_of" else any(parts)
        if rule["type"] == "together":
            return (term, rule["course"]) in standing
        passed = {
            course for when, course in standing
            if TERMS.index(when) < TERMS.index(term)
            and GRADES.index(taken[when, course] or ending) >= GRADES.index(rule["min_grade"])
        }
        if rule["type"] == "course":
            return rule["course"] in passed
        return sum(COURSES[course] for course in passed) >= rule["at_least"]

    standing = set(taken)
    for _ in taken:
        standing = {
            (term, course) for term, course in standing
            if taken[term, course]
            or all(id in waived or holds(rule, term, standing) for id, rule in rules[course])
        }
    return standing


def busy_year(department, instructor):
    rules = {course: [] for course in COURSES}
    for course in list(COURSES)[2:]:
        for name in ["one", "two"]:
            rule = random_rule(course)
            path = f"/courses/{course}/requirements/{name}"
            rules[course].append((call(department, "PUT", path, {"rule": rule})["id"], rule))

    tokens = dict(at_once(add_person, ["student"] * 120))
    offerings = [(term, course) for term in TERMS for course in COURSES]
    taken = {id: dict.fromkeys(rng.sample(offerings, 12)) for id in sorted(tokens)}
    wishes = [(id, *offering) for id in taken for offering in taken[id]]
    rng.shuffle(wishes)
    at_once(lambda wish: call(tokens[wish[0]], "POST", f"/students/{wish[0]}/enrollments",
                              {"term": wish[1], "course": wish[2]}), wishes)

    _, adviser = add_person("adviser")
    every_id = [id for each in rules.values() for id, _ in each]
    waived = {id: rng.sample(every_id, 2) for id in taken}
    at_once(lambda id: [
        call(adviser, "POST", f"/students/{id}/waivers", {"requirement_id": each, "reason": "why"})
        for each in waived[id]
    ], taken)

    def compare():
        blocked, seen = set(), set()
        for id in taken:
            certain, possible = (survivors(taken[id], rules, waived[id], g) for g in ["F", "A+"])
            expected = {
                key: None if grade else
                "cleared" if key in certain else "provisional" if key in possible else "blocked"
                for key, grade in taken[id].items()
            }
            shown = call(tokens[id], "GET", f"/students/{id}/enrollments")["items"]
            assert {(e["term"], e["course"]): e["status"] for e in shown} == expected, id
            blocked |= {(id, *key) for key in expected if expected[key] == "blocked"}
            seen |= set(expected.values())
        assert seen >= {"cleared", "provisional", "blocked"}
        listed = {(e["student_id"], e["term"], e["course"]): e for e in audit()}
        assert set(listed) == blocked
        return listed

    before = compare()
    sheets = {course: [] for course in COURSES}
    for id, term, course in wishes:
        if term == TERMS[0]:
            taken[id][term, course] = rng.choice(GRADES[:8])
            sheets[course].append({"student_id": id, "grade": taken[id][term, course]})
    at_once(lambda course: call(instructor, "POST", f"/terms/{TERMS[0]}/courses/{course}/grades",
                                {"grades": sheets[course]}), COURSES)

    after = compare()
    fallen = set(after) - set(before)
    assert fallen and all(after[key]["is_lost_to_grades"] for key in fallen)


def largest_file(department, add_course):
    """40 courses, each with 20 rules of 50 parts. Each needs the next, and the last is blocked."""
    chain = [f"X{i:02}" for i in range(41)]
    for course in chain:
        add_course(course, 1, TERMS[-1:])
    filler = {"type": "all_of", "rules": [{"type": "credits", "at_least": 0}] * 49}
    for course, following in zip(chain, chain[1:]):
        for i in range(20):
            rule = filler if i < 19 else {"type": "together", "course": following}
            call(department, "PUT", f"/courses/{course}/requirements/r{i:02}", {"rule": rule})

    id, token = add_person("student")
    for course in chain[:-1]:
        call(token, "POST", f"/students/{id}/enrollments", {"term": TERMS[-1], "course": course})
    found = [each for each in audit() if each["student_id"] == id]
    assert [[other["course"] for other in each["falls_with"]] for each in found] \
        == [[course] for course in chain[1:-1]] + [[]]


def main():
    for _ in range(300):
        try:
            call(ADMIN, "GET", "/terms")
            break
        except urllib.error.URLError:
            time.sleep(0.1)

    (_, department), (instructor_id, instructor) = add_person("department"), add_person("instructor")
    for i, term in reversed(list(enumerate(TERMS))):
        call(ADMIN, "POST", "/terms", {"code": term, "starts_on": f"{2027 + i}-09-01"})

    def add_course(code, credits, terms):
        call(department, "POST", "/courses", {"code": code, "title": code, "credits": credits})
        for term in terms:
            call(ADMIN, "PUT", f"/terms/{term}/courses/{code}", {"instructor_id": instructor_id})

    for code, credits in COURSES.items():
        add_course(code, credits, TERMS)
    busy_year(department, instructor)
    largest_file(department, add_course)


with open("server.log", "w") as log:
    settings = {**os.environ, "ADMIN_TOKEN": ADMIN}
    server = subprocess.Popen([os.environ["PROGRAM"]], env=settings, stdout=log, stderr=log)
    try:
        main()
    finally:
        server.terminate()
        server.wait()
