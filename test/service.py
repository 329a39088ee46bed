"""What the scripts share: the built server, and the calls that they make to it."""
import http.client
import json
import os
import subprocess
import threading
import time
from concurrent.futures import ThreadPoolExecutor
from datetime import datetime, timedelta, timezone

ADMIN = "a-token-that-only-these-scripts-use"
TERMS = ["WINTER", "AUTUMN", "SPRING"]  # From the earliest, which isn't the order of their codes.

# Each term has just begun, so students still register, and a transfer can finish on its first day.
TODAY = datetime.now(timezone.utc).date()
STARTS = {term: TODAY - timedelta(days=20 - 10 * i) for i, term in enumerate(TERMS)}
this_thread = threading.local()


def call(token, method, path, body=None):
    if not hasattr(this_thread, "connection"):
        connection = http.client.HTTPConnection("127.0.0.1", int(os.environ["PORT"]), timeout=120)
        connection.connect()
        this_thread.connection = connection
    this_thread.connection.request(
        method,
        path,
        body=None if body is None else json.dumps(body).encode(),
        headers={"authorization": f"Bearer {token}", "content-type": "application/json"},
    )
    reply = this_thread.connection.getresponse()
    text = reply.read()
    assert reply.status < 300, f"{method} {path}: {reply.status} {text}"
    return json.loads(text or "null")


def at_once(job, items):
    with ThreadPoolExecutor(8) as pool:
        return list(pool.map(job, items))


def add_person(role):
    id = call(ADMIN, "POST", "/accounts", {"name": role, "role": role})["id"]
    return id, call(ADMIN, "POST", f"/accounts/{id}/token")["token"]


def audit(query="", limit=50):
    found, after = [], 0
    while after is not None:
        page = call(ADMIN, "GET", f"/audit?limit={limit}&after={after}{query}")
        found, after = found + page["items"], page["next"]
    return found


def every_page(token, path):
    page = call(token, "GET", path)
    listed = page["items"]
    while page.get("next"):
        page = call(token, "GET", f"{path}?after={page['next']}")
        listed += page["items"]
    return listed


def write_largest_rules(department, chain, filler, link):
    """Gives each course of a chain but the last 20 rules. The last rule is `link(next_course)`, and
    the others each have 50 parts, which are a group and 49 copies of `filler`.
    """
    largest = {"type": "all_of", "rules": [filler] * 49}
    for course, following in zip(chain, chain[1:]):
        for i, rule in enumerate([largest] * 19 + [link(following)]):
            call(department, "PUT", f"/courses/{course}/requirements/r{i:02}", {"rule": rule})


def open_campus():
    for _ in range(300):
        try:
            call(ADMIN, "GET", "/terms")
            break
        except ConnectionRefusedError:
            time.sleep(0.1)

    (_, department), (instructor_id, instructor) = add_person("department"), add_person("instructor")
    for term in reversed(TERMS):
        call(ADMIN, "POST", "/terms", {"code": term, "starts_on": str(STARTS[term])})

    def add_course(code, credits, terms):
        call(department, "POST", "/courses", {"code": code, "title": code, "credits": credits})
        for term in terms:
            call(ADMIN, "PUT", f"/terms/{term}/courses/{code}", {"instructor_id": instructor_id})

    return department, instructor, add_course


def run(*scenes):
    """Starts the server, and gives each scene a department, an instructor and `add_course`."""
    with open("server.log", "w") as log:
        settings = {**os.environ, "ADMIN_TOKEN": ADMIN}
        server = subprocess.Popen([os.environ["PROGRAM"]], env=settings, stdout=log, stderr=log)
        try:
            campus = open_campus()
            for scene in scenes:
                scene(*campus)
        finally:
            server.terminate()
            server.wait()
