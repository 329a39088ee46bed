"""A plain model of a student's statuses, transcript and findings. It makes no calls, and shares
nothing with the server's code on purpose, so that one slip can't change both.
"""
import itertools

from service import STARTS, TERMS

LETTERS = "F D- D D+ C- C C+ B- B B+ A- A A+".split()
RANKS = "W F NP D- D D+ C- P C C+ B- B B+ A- A A+".split()  # A transcript's order.


class Catalog:
    """What each course is worth, and its requirements, each of which is an id and a rule."""

    def __init__(self, credits):
        self.credits = credits
        self.rules = {course: [] for course in credits}


def meets(grade, minimum):
    letter = {"P": "C", "NP": "F"}.get(grade, grade)
    return LETTERS.index(letter) >= LETTERS.index(minimum)


def status(is_certain, is_possible):
    return "cleared" if is_certain else "provisional" if is_possible else "blocked"


class Student:
    """The model of one student. An enrollment's key is its term and its course."""

    def __init__(self, id, token, catalog):
        self.id, self.token, self.catalog, self.waived = id, token, catalog, []
        self.past = {}  # Every grade that each enrollment has had, beginning with None.
        self.seen = {}  # For each enrollment, how far each of those lists went when it was made.
        self.ids, self.withdrawn, self.transfers = {}, set(), []

    def enroll(self, key):
        self.seen[key] = {other: len(grades) - 1 for other, grades in self.past.items()}
        self.past[key] = [None]

    def forget_grades(self, key):
        """Makes it as though the enrollment had never been graded."""
        self.past[key] = [None]
        for seen in self.seen.values():
            seen.pop(key, None)

    def taken(self):
        """A withdrawn enrollment counts as dropped, so it's left out."""
        return {key: grades[-1] for key, grades in self.past.items() if key not in self.withdrawn}

    def holds(self, rule, term, standing, taken, ending):
        if rule["type"] in ("all_of", "any_of"):
            parts = (self.holds(part, term, standing, taken, ending) for part in rule["rules"])
            return all(parts) if rule["type"] == "all_of" else any(parts)
        if rule["type"] == "together":
            key = (term, rule["course"])
            return key in standing and (
                "min_grade" not in rule or meets(taken[key] or ending, rule["min_grade"]))
        passed = {
            course for when, course in standing
            if TERMS.index(when) < TERMS.index(term)
            and meets(taken[when, course] or ending, rule["min_grade"])
        } | {
            each["course"] for each in self.transfers
            if str(STARTS[term]) > each["finished_on"] and meets(each["grade"], rule["min_grade"])
        }
        if rule["type"] == "course":
            return rule["course"] in passed
        return sum(self.catalog.credits[course] for course in passed) >= rule["at_least"]

    def met(self, key, standing, taken, ending):
        return [id in self.waived or self.holds(rule, key[0], standing, taken, ending)
                for id, rule in self.catalog.rules[key[1]]]

    def survivors(self, taken, ending):
        """The enrollments that stand, if every unfinished course ends with the grade `ending`."""
        standing, before = set(taken), None
        while standing != before:
            standing, before = {
                key for key in standing if taken[key] or all(self.met(key, standing, taken, ending))
            }, standing
        return standing

    def statuses(self):
        """Each enrollment's grade, its status, and the status of each of its requirements."""
        taken = self.taken()
        certain, possible = (self.survivors(taken, ending) for ending in ["F", "A+"])
        return {
            key: (grade, None, []) if grade else (None, status(key in certain, key in possible), [
                (id, status(is_certain, is_possible), id in self.waived)
                for (id, _), is_certain, is_possible in zip(
                    self.catalog.rules[key[1]],
                    self.met(key, certain, taken, "F"),
                    self.met(key, possible, taken, "A+"),
                )
            ])
            for key, grade in taken.items()
        } | {key: ("W", None, []) for key in self.withdrawn}

    def is_lost_to_grades(self, key):
        """Tries every way of taking back grades that were posted since the enrollment was made."""
        taken = self.taken()
        choices = [set(self.past[other][self.seen[key].get(other, 0):]) for other in taken]
        return any(key in self.survivors(dict(zip(taken, grades)), "A+")
                   for grades in itertools.product(*choices))

    def transcript(self):
        here = [(course, grade) for (_, course), grade in self.taken().items() if grade]
        here += [(course, "W") for _, course in self.withdrawn]
        elsewhere = [(each["course"], each["grade"]) for each in self.transfers]
        best = dict(sorted(here + elsewhere, key=lambda attempt: RANKS.index(attempt[1])))
        return sorted(
            (course, grade, 0 if grade in ("W", "F", "NP") else self.catalog.credits[course],
             (course, grade) not in here)
            for course, grade in best.items()
        )
