#!/usr/bin/env python3
"""Sets a club's puzzle packs with the built program, $PROGRAM, and reports its time and memory.

It also checks that every pack is, to the byte, what the first version of the program printed. A
club can then reprint a pack from its seed. For steadier times, pass a number of rounds.
"""
import hashlib
import os
import pathlib
import re
import subprocess
import sys
import tempfile
import time

YARDS = pathlib.Path(__file__).resolve().parent.parent / "yards"
JUNCTION, INGLENOOK, WHARF = (YARDS / f"{n}.yard" for n in ("junction", "inglenook10", "wharf8"))
ROUNDS = int(sys.argv[1]) if len(sys.argv) > 1 else 1


def shunt(args):
    """Returns what the program printed, and its peak memory in MB."""
    with subprocess.Popen([os.environ["PROGRAM"], *map(str, args)], stdout=subprocess.PIPE) as run:
        printed = run.stdout.read()
        _, status, usage = os.wait4(run.pid, 0)
    assert status == 0, args
    return printed, usage.ru_maxrss // 1024


def job(title, digest, *commands):
    began, peak = time.monotonic(), 0
    for _ in range(ROUNDS):
        outputs, peaks = zip(*map(shunt, commands))
        printed, peak = b"".join(outputs), max(peak, *peaks)
        assert hashlib.sha256(printed).hexdigest().startswith(digest), f"{title} has changed"
    print(f"{title:<26}{(time.monotonic() - began) / ROUNDS:7.3f} s{peak:6} MB", flush=True)
    return printed.decode()


def save_starts(pack, folder):
    """Writes a junction yard for each card of a pack, and yields its path."""
    plan = re.sub("(?m)^start .*", "", JUNCTION.read_text())
    for number, card in enumerate(re.findall("┤\n(.*?)\n└", pack, re.S)):
        rows = (re.split("  +", row.strip("│ ")) for row in card.splitlines()[1:])
        starts = (f"start {track}: {start}\n" for track, start, _ in rows if start != "(empty)")
        path = pathlib.Path(folder, f"{number}.yard")
        path.write_text(plan + "".join(starts))
        yield path


def deal(yard, par, cards):
    return ("deal", yard, "--par", par, "--cards", cards, "--seed", 1)


job("deal junction, par 16", "0ab762142a29d655", deal(JUNCTION, 16, 20))
hardest = job("deal junction, par 17", "7b69d4f471c5acad", deal(JUNCTION, 17, 20))
with tempfile.TemporaryDirectory() as scratch:
    solves = [("solve", path) for path in save_starts(hardest, scratch)]
    job("solve those 20 cards", "9f7b0d694f11eb68", *solves)
job("survey inglenook10", "9dee16612f8f6ba7", ("survey", INGLENOOK))
job("survey wharf8", "4d0a013cf1891656", ("survey", WHARF))
job("deal wharf8, par 40", "22f8f4d588ececf3", deal(WHARF, 40, 30))


def session(yard, pars, *extra):
    return ("session", YARDS / f"{yard}.yard", "--par", pars, "--cards", 10, "--seed", 1, *extra)


def small_sessions(note):
    job(f"session inglenook{note}", "20b8f662770ed7d1", session("inglenook", "8-14"))
    job(f"session wharf{note}", "d78cf4579ef8b506", session("wharf", "8-14"))
    job(f"open inglenook{note}", "d1d5debb48f77ae8", session("inglenook", "8-14", "--open-end"))
    job(f"open wharf{note}", "21ec08cfa2da0017", session("wharf", "8-14", "--open-end"))


job("session junction", "1c68ac23d7d7f24e", session("junction", 11))
job("open junction", "74c25ec189a366f8", session("junction", 11, "--open-end"))
small_sessions("")
os.environ["STET_CORES"] = "1"
small_sessions(", 1 core")
