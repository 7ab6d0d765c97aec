#!/usr/bin/env python3
"""Holds each of bench/growth.stet's loads to a time limit."""
import subprocess
import sys
import tempfile
import time

# Each takes under seven seconds on four cores, which leaves room for a slow and busy machine.
MAX_SECONDS = 45

with tempfile.TemporaryDirectory() as folder:
    growth = f"{folder}/growth"
    subprocess.check_call(["stet", "build", "bench/growth.stet", "-o", growth])
    for load in subprocess.check_output([growth], text=True).split():
        start = time.monotonic()
        try:
            subprocess.check_call([growth, load], timeout=MAX_SECONDS)
        except subprocess.TimeoutExpired:
            sys.exit(f"{load} took over {MAX_SECONDS} s")
        print(f"{load}: {time.monotonic() - start:.2f} s")
