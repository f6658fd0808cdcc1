# Exam sittings without leaks

An HTTP service that books a school's exams around pupils' clashes and extra time.
