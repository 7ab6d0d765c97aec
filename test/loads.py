#!/usr/bin/env python3
"""Holds each of probes/loads.stet's loads to a time limit."""
from harness.programs import run

LOADS = "probes/loads.stet"

# Each takes under seven seconds on four cores, which leaves room for a slow and busy machine.
MAX_SECONDS = 45

for load in run(LOADS, []).split():
    run(LOADS, [load], MAX_SECONDS)
