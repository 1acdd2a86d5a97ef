#!/usr/bin/env python3
"""Sets a club's puzzle packs with the built program, $PROGRAM, and reports its time and memory.

It also checks that every pack is, to the byte, what the first version of the program printed. A
club can then reprint a pack from its seed. For steadier times, pass a number of rounds.
"""
import hashlib
import pathlib
import sys
import tempfile
import time

from harness import cards_as_yards, sample, shunt

ROUNDS = int(sys.argv[1]) if len(sys.argv) > 1 else 1


def job(title, digest, *commands, cores=None):
    """Times the commands, checks the digest of all that they print, and returns that text."""
    began, peak = time.monotonic(), 0
    for _ in range(ROUNDS):
        runs = [shunt(*command, cores=cores) for command in commands]
        printed = "".join(run.stdout for run in runs)
        peak = max(peak, *(run.peak_megabytes for run in runs))
        found = hashlib.sha256(printed.encode()).hexdigest()
        assert found.startswith(digest), f"{title} has changed"
    print(f"{title:<26}{(time.monotonic() - began) / ROUNDS:7.3f} s{peak:6} MB", flush=True)
    return printed


def deal(yard, par, cards):
    return ("deal", sample(yard), "--par", par, "--cards", cards, "--seed", 1)


def session(yard, pars, *extra):
    return ("session", sample(yard), "--par", pars, "--cards", 10, "--seed", 1, *extra)


def solve_each(pack, yard, folder):
    """Saves each of a pack's cards in the folder, and yields the command that solves it."""
    for number, text in enumerate(cards_as_yards(pack, sample(yard))):
        path = pathlib.Path(folder, f"{number}.yard")
        path.write_text(text)
        yield ("solve", path)


def check_deals_and_surveys():
    job("deal junction, par 16", "0ab762142a29d655", deal("junction", 16, 20))
    hardest = job("deal junction, par 17", "7b69d4f471c5acad", deal("junction", 17, 20))
    with tempfile.TemporaryDirectory() as folder:
        job("solve those 20 cards", "9f7b0d694f11eb68", *solve_each(hardest, "junction", folder))
    job("survey inglenook10", "9dee16612f8f6ba7", ("survey", sample("inglenook10")))
    job("survey wharf8", "4d0a013cf1891656", ("survey", sample("wharf8")))
    job("deal wharf8, par 40", "22f8f4d588ececf3", deal("wharf8", 40, 30))


def check_large_sessions():
    job("session junction", "1c68ac23d7d7f24e", session("junction", 11))
    job("open junction", "74c25ec189a366f8", session("junction", 11, "--open-end"))


def check_small_sessions():
    """Each has to be the same on one core."""
    for title, digest, command in (
        ("session inglenook", "20b8f662770ed7d1", session("inglenook", "8-14")),
        ("session wharf", "d78cf4579ef8b506", session("wharf", "8-14")),
        ("open inglenook", "d1d5debb48f77ae8", session("inglenook", "8-14", "--open-end")),
        ("open wharf", "21ec08cfa2da0017", session("wharf", "8-14", "--open-end")),
    ):
        job(title, digest, command)
        job(f"{title}, 1 core", digest, command, cores=1)


check_deals_and_surveys()
check_large_sessions()
check_small_sessions()
