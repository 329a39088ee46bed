# Course Prerequisite Audit

A registration service on Postgres that tests enrollments against nested prerequisites, and finds the
students who stop qualifying when final grades arrive.
