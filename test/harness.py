"""What the Python scripts here share: running the built program, $PROGRAM, and reading its cards."""
import os
import pathlib
import re
import resource
import subprocess
import typing

YARDS = pathlib.Path(__file__).resolve().parent.parent / "yards"


def sample(name):
    """Returns the path of one of the sample yards."""
    return YARDS / f"{name}.yard"


def command_line(*args):
    return [os.environ["PROGRAM"], *map(str, args)]


class Run(typing.NamedTuple):
    exit_code: int
    stdout: str
    stderr: str
    cpu_seconds: float
    peak_megabytes: int


def shunt(*args, exit_codes=(0,), cores=None, max_cpu_seconds=None):
    """Runs the program, which has to end with one of the exit codes."""

    def limit_cpu():
        resource.setrlimit(resource.RLIMIT_CPU, (max_cpu_seconds, max_cpu_seconds))

    with subprocess.Popen(
        command_line(*args),
        env={**os.environ, "STET_CORES": str(cores)} if cores else None,
        preexec_fn=limit_cpu if max_cpu_seconds else None,
        stdout=subprocess.PIPE,
        stderr=subprocess.PIPE,
    ) as child:
        # A message is too short to fill its pipe, so it can be read last.
        stdout, stderr = child.stdout.read().decode(), child.stderr.read().decode()
        _, status, usage = os.wait4(child.pid, 0)

    code, seconds = os.waitstatus_to_exitcode(status), usage.ru_utime
    assert code in exit_codes, f"{args} ended with {code} after {seconds:.0f} s: {stderr}"
    return Run(code, stdout, stderr, seconds, usage.ru_maxrss // 1024)


def without(yard_text, *keywords):
    """Returns a yard's text, less the lines that begin with any of the keywords."""
    return re.sub(f"(?m)^({'|'.join(keywords)}) .*", "", yard_text)


def cards_as_yards(pack, yard_path):
    """Yields the text of a yard for each card in a printed pack, with that card's start and goal."""
    for card in re.findall("┤\n(.*?)\n└", pack, re.S):
        text = without(yard_path.read_text(), "start", "goal")
        for row in card.splitlines()[1:]:
            track, start, goal = re.split("  +", row.strip("│ "))
            text += yard_line("start", track, start) + yard_line("goal", track, goal)
        yield text


def yard_line(keyword, track, cell):
    """A yard's file has no line for a track that's free, and lists nothing for one that's empty."""
    if cell == "(anything)":
        return ""
    return f"{keyword} {track}: {'' if cell == '(empty)' else cell}\n"
