#!/usr/bin/env python3
"""Holds each of bench/growth.stet's loads to a time limit."""
from harness.programs import run

# Each takes under seven seconds on four cores, which leaves room for a slow and busy machine.
MAX_SECONDS = 45

for load in run("bench/growth.stet", []).split():
    run("bench/growth.stet", [load], MAX_SECONDS)
