#!/usr/bin/env python3
"""Runs a busy year through the built server, and compares its answers with a plain model.
school.py makes the calls, and model.py has the model.
"""
from school import School
from service import TERMS, run


def check_newly_blocked_are_lost(before, after):
    fallen = set(after) - set(before)
    assert fallen and all(after[key]["is_lost_to_grades"] for key in fallen)


def busy_year(department, instructor, add_course):
    school = School(department, instructor, add_course, student_count=120)
    school.register(12)
    school.waive(2)
    school.compare()

    # Some students withdraw or transfer a course, and then the first term is graded.
    school.withdraw_or_reinstate(2)
    school.change_transfers()
    before = school.compare()
    school.post_grades(TERMS[0], share=1)
    check_newly_blocked_are_lost(before, school.compare())

    # Late registrations come between corrections, and some of the next term's grades arrive.
    school.post_grades(TERMS[0], share=0.3)
    school.register(3)
    before = school.compare()
    school.post_grades(TERMS[0], share=0.3)
    school.post_grades(TERMS[1], share=0.3)
    check_newly_blocked_are_lost(before, school.compare())

    # Withdrawals and transfers come and go after the grades that the audit takes back.
    school.withdraw_or_reinstate(3)
    school.change_transfers()
    school.compare()

    # Grades are removed, and some of those courses are graded afresh.
    school.remove_grades(2)
    school.post_grades(TERMS[0], share=0.3)
    school.compare()

    # Credits are corrected, long after the attempts and transfers that earned them.
    school.correct_credits()
    school.compare()


run(busy_year)
