#!/usr/bin/env python3
"""Checks that the built program, $PROGRAM, solves loose goals about as fast as a session searches.

It compares the time that each spends computing on one core, so a slow or busy machine will do.
"""
import os
import pathlib
import re
import resource
import subprocess

YARDS = pathlib.Path(__file__).resolve().parent.parent / "yards"

# A solve keeps its frontiers in order, and may search from both ends. A session does neither.
MOST_TIMES_SLOWER = 6
SLACK_SECONDS = 0.3
GIVE_UP_SECONDS = 60

CROWDED_WHARF = re.sub("(?m)^goal .*", "", (YARDS / "wharf8.yard").read_text()) + """
wagon box length 100
wagon stock length 100
start main: engine
start lead: stock coal fish
start dairy: box coal
start loop: milk
start quay: tank van
start shed: brake flat
"""


def shunt(*args):
    """Returns what the program printed, and the seconds that it took."""
    before = os.times().children_user
    run = subprocess.run(
        [os.environ["PROGRAM"], *map(str, args)],
        env={**os.environ, "STET_CORES": "1"},
        capture_output=True,
        preexec_fn=lambda: resource.setrlimit(resource.RLIMIT_CPU, (GIVE_UP_SECONDS,) * 2),
    )
    seconds = os.times().children_user - before
    assert run.returncode in (0, 1), f"{args[0]} had no verdict after {seconds:.0f} s: {run.stderr}"
    return (run.stdout + run.stderr).decode(), seconds


def solve_promptly(yard, goal):
    """Returns the par, or None if there's no answer."""
    pathlib.Path("loose.yard").write_text(yard + goal)
    printed, solving = shunt("solve", "loose.yard")
    par = None if "no moves lead" in printed else int(re.search(r"Par (\d+)", printed)[1])
    _, searching = shunt("session", "loose.yard", "--par", par or 999, "--seed", 1)
    times = f"{goal!r}, par {par}: solve took {solving:.2f} s, and a session {searching:.2f} s"
    print(times, flush=True)
    assert solving <= MOST_TIMES_SLOWER * searching + SLACK_SECONDS, times
    return par


assert solve_promptly(CROWDED_WHARF, "goal dairy: stock") == 149
assert solve_promptly(CROWDED_WHARF, "goal shed: stock") is None
