#!/usr/bin/env python3
"""Checks what the built program prints for random jobs, against the spec worked in fractions."""
from helpers.jobs import random_job
from helpers.reports import check_report, tried
from helpers.seeds import check_seeds

check_seeds(range(150), random_job, lambda job, seed: check_report(job, 1 + seed % 7))
tried.check()
