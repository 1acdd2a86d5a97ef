#!/usr/bin/env python3
"""Checks that the built program, $PROGRAM, solves loose goals about as fast as a session searches.

It compares the time that each spends computing on one core, so a slow or busy machine will do.
"""
import itertools
import pathlib
import random
import re

from harness import sample, shunt, without

# A solve keeps its frontiers in order, and may search from both ends. A session does neither.
MOST_TIMES_SLOWER = 6
SLACK_SECONDS = 0.3
GIVE_UP_SECONDS = 60

CROWDED_WHARF = without(sample("wharf8").read_text(), "goal") + """
wagon box length 100
wagon stock length 100
start main: engine
start lead: stock coal fish
start dairy: box coal
start loop: milk
start quay: tank van
start shed: brake flat
"""

# A run-round with spurs, a Timesaver, a zigzag and a fan.
PLANS = (
    ("a b | c", "a | d", "c | e f", "d | e g"),
    ("a | b c", "b c | d", "e | c", "b | f", "g | b"),
    ("a | b c", "d | c e", "f | e g"),
    ("a | b c d e f g",),
)


def timed(*args):
    """Returns the program's answer or its refusal, and the seconds that it took on one core."""
    run = shunt(*args, exit_codes=(0, 1), cores=1, max_cpu_seconds=GIVE_UP_SECONDS)
    return run.stdout + run.stderr, run.cpu_seconds


def solve_promptly(yard, goal):
    """Returns the par, or None if there's no answer."""
    pathlib.Path("loose.yard").write_text(yard + goal)
    printed, solving = timed("solve", "loose.yard")
    par = None if "no moves lead" in printed else int(re.search(r"Par (\d+)", printed)[1])
    _, searching = timed("session", "loose.yard", "--par", par or 999, "--seed", 1)
    times = f"{goal!r}, par {par}: solve took {solving:.2f} s, and a session {searching:.2f} s"
    print(times, flush=True)
    assert solving <= MOST_TIMES_SLOWER * searching + SLACK_SECONDS, times
    return par


def any_puzzle(rng):
    """Draws a crowded yard of unlike wagons, and a goal that names one or two of its tracks."""
    wagons = {f"w{length}": length for length in rng.sample(range(65, 101), rng.randint(10, 13))}
    lengths = {"engine": 100, **wagons}
    start = {track: [] for track in "abcdefg"}
    start["a"].append("engine")
    for wagon in wagons:
        start[rng.choice("bcdefg")].append(wagon)

    room = {
        track: sum(map(lengths.get, rake)) + rng.randrange(40, 120)
        for track, rake in start.items()
    }
    lines = [f"track {track} {length}" for track, length in room.items()]
    lines += [f"switch {switch}" for switch in rng.choice(PLANS)]
    lines += ["engine length 100", *(f"wagon {name} length {n}" for name, n in wagons.items())]
    lines += [f"start {track}: {' '.join(rake)}" for track, rake in start.items()]

    unnamed, goal = list(wagons), []
    rng.shuffle(unnamed)
    for track in rng.sample(list(room), rng.randint(1, 2)):
        rake = [unnamed.pop() for _ in range(min(3, room[track] // 100))]
        goal.append(f"goal {track}: {' '.join(rake)}")
    return "\n".join(lines) + "\n", "\n".join(goal)


def is_worth_timing(puzzle):
    """Its start has to reach from 1 to 20 million arrangements."""
    pathlib.Path("drawn.yard").write_text("".join(puzzle))
    session = ("session", "drawn.yard", "--par", 999)

    def is_over(limit):
        return shunt(*session, "--limit", limit, exit_codes=(0, 1, 3)).exit_code == 3

    return is_over(1_000_000) and not is_over(20_000_000)


puzzles = (any_puzzle(random.Random(seed)) for seed in itertools.count())
for puzzle in itertools.islice(filter(is_worth_timing, puzzles), 15):
    solve_promptly(*puzzle)

assert solve_promptly(CROWDED_WHARF, "goal dairy: stock") == 149
assert solve_promptly(CROWDED_WHARF, "goal shed: stock") is None
