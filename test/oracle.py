#!/usr/bin/env python3
"""Checks what the built program prints for random jobs, against the spec worked in fractions."""
from helpers.jobs import random_job
from helpers.program import source
from helpers.reports import check_report, tried

for seed in range(150):
    job, boards = random_job(seed)
    try:
        check_report(job, boards, limit=1 + seed % 7)
    except AssertionError as error:
        raise AssertionError(source(job)) from error

# The jobs have to reach each kind of answer.
assert len(tried) == 13 and min(tried.values()) >= 10, tried
