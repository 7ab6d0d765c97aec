"""Builds a Stet program, runs it, and holds it to limits on time and memory."""
import os
import resource
import signal
import subprocess
import sys
import tempfile
import threading
import time
from functools import cache

ASK = "probes/ask.stet"

# This is removed when the script ends.
BUILDS = tempfile.TemporaryDirectory()


@cache
def built(source):
    program = f"{BUILDS.name}/{source.replace('/', '-').removesuffix('.stet')}"
    subprocess.check_call(["stet", "build", source, "-o", program])
    return program


def run(source, args, max_seconds=None, memory=None, in_task=False):
    """Returns what the program prints. It ends the script if the program fails, takes over
    `max_seconds`, or peaks at over `memory` bytes.

    With `in_task`, the program is asked to work in an isolated task, with that memory limit.
    """
    command = [built(source), *map(str, args)]
    task = {"TASK_BYTES": str(memory)} if in_task else {}

    start = time.monotonic()
    process = subprocess.Popen(command, stdout=subprocess.PIPE, text=True, env=os.environ | task)
    output = output_of(process, max_seconds)
    _, status, usage = os.wait4(process.pid, 0)
    seconds, peak = time.monotonic() - start, peak_of(usage)

    label, place = " ".join(command[1:]) or source, "in a task" if in_task else "in main"
    print(f"{label[:50]}: {seconds:.2f} s and {peak >> 20} MiB {place}", flush=True)
    if max_seconds and seconds > max_seconds:
        sys.exit(f"{label} took over {max_seconds} s")
    if status != 0:
        sys.exit(f"{label} failed")

    # A child's peak starts at its parent's, so up to that it says nothing of the program.
    if memory and peak > max(memory, peak_of(resource.getrusage(resource.RUSAGE_SELF))):
        sys.exit(f"{label} took over {memory >> 20} MiB")
    return output


def output_of(process, max_seconds):
    """Reads all that the process prints, and kills it if it's still running after `max_seconds`."""
    timer = threading.Timer(max_seconds, os.kill, [process.pid, signal.SIGKILL])
    if max_seconds:
        timer.start()
    try:
        return process.stdout.read()
    finally:
        timer.cancel()


def peak_of(usage):
    return usage.ru_maxrss * (1 if sys.platform == "darwin" else 1024)
