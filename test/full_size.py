#!/usr/bin/env python3
"""Runs the built program, $PROGRAM, on large yards, and checks it by separate working."""
import collections
import itertools
import math
import pathlib

from harness import cards_as_yards, sample, shunt


def survey(path):
    """Returns the arrangements and the cards in each row, by the row's label."""
    rows = (line.replace(",", "").split() for line in shunt("survey", path).stdout.splitlines()[1:])
    return {label: (int(arrangements), int(cards)) for label, arrangements, cards in rows}


def check_inglenook():
    """Searches the classic puzzle as stacks, with a move being one trip from the lead."""
    room = (3, 5, 3, 3)
    layer = {("", "ABCDE", "x" * n, "x" * (3 - n)) for n in range(4)}
    seen, cards, par = set(layer), collections.Counter(), 0
    while layer:
        cards[str(par)] = sum(state[0] == "" for state in layer)
        following = set()
        for state, siding in itertools.product(layer, (1, 2, 3)):
            line = state[0] + state[siding]
            for kept in range(max(0, len(line) - room[siding]), min(room[0], len(line)) + 1):
                following.add((line[:kept], *state[1:siding], line[kept:], *state[siding + 1 :]))
        layer = following - seen
        seen |= layer
        par += 1

    rows = survey(sample("inglenook"))
    del rows["All"]
    assert {par: row[1] for par, row in rows.items() if row[1]} == +cards, (rows, cards)


def check_millions():
    """Nine wagons can be put in any order here, so a survey has to find each arrangement once."""
    pathlib.Path("nine.yard").write_text(
        "track lead 4\ntrack p 5\ntrack q 4\ntrack r 3\nswitch lead | p q r\n"
        + "".join(f"wagon {name}\n" for name in "abcdefghi")
        + "home lead\ngoal lead: engine\ngoal p: a b c d e\ngoal q: f g h i\n"
    )
    room = (5, 4, 3)
    sizes = list(itertools.product(*(range(n + 1) for n in room)))
    on_lead = sum(6 <= sum(size) <= 9 for size in sizes)
    at_home = [size for size in sizes if sum(size) == 9]
    in_siding = sum(held < most for size in at_home for held, most in zip(size, room))
    orders = math.factorial(9)
    expected = ((on_lead + in_siding) * orders, len(at_home) * orders)
    assert expected[0] > 20_000_000 and survey("nine.yard")["All"] == expected


def check_most_wagons():
    """A dealt card has the same par when it's solved, and is the same on one core."""
    junction = sample("junction")
    assert " Par 17 │" in shunt("solve", junction).stdout

    deal = ("deal", junction, "--par", 14, "--cards", 3, "--shuffle", "--seed", 1)
    printed = shunt(*deal).stdout
    assert shunt(*deal, cores=1).stdout == printed

    cards = list(cards_as_yards(printed, junction))
    assert len(cards) == 3
    for card in cards:
        pathlib.Path("card.yard").write_text(card)
        assert " Par 14 │" in shunt("solve", "card.yard").stdout, card


check_inglenook()
check_millions()
check_most_wagons()
