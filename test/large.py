#!/usr/bin/env python3
"""Runs large groups through the built program, and checks them with Python's own fractions."""
import os
import random
import re
import subprocess
import xml.etree.ElementTree as xml
from fractions import Fraction
from functools import cache

SVG = "{http://www.w3.org/2000/svg}"
HALF = Fraction(1, 2)


def wide_group(size):
    """Returns each company's holdings as (holder, shares, votes). Only the first fifth hold any."""
    rng = random.Random(1)
    group = [[]]
    for at in range(1, size):
        candidates = range(min(at, size // 5))
        holders = rng.sample(candidates, 2 if at > 1 and rng.random() < 0.15 else 1)
        part = lambda: Fraction(rng.choice([7, 7, 7, 4, 3]), 7 * len(holders))
        group.append([(holder, part(), part()) for holder in holders])
    return group


def ladder(rungs):
    """Each company is held by both on the rung above, so the chains double with each rung."""
    group = [[], [(0, Fraction(1), Fraction(1))], [(0, Fraction(1), Fraction(1))]]
    for left in range(1, 2 * rungs, 2):
        holdings = [(left, Fraction(1, 3), HALF), (left + 1, Fraction(4, 7), Fraction(1, 99))]
        group += [holdings, holdings]
    return group


def run(command, group):
    lines = ["parent: C0", "threshold: 50%"]
    for at, holdings in enumerate(group):
        lines.append(f"hotel: C{at}")
        for holder, *parts in holdings:
            written = " | ".join(f"{part.numerator}/{part.denominator}" for part in parts)
            lines.append(f"holding: C{holder} | C{at} | {written}")
    random.Random(2).shuffle(lines)
    listing = "\n".join(lines).encode()
    return subprocess.check_output([os.environ["PROGRAM"], command, "-"], input=listing).decode()


def check(group):
    @cache
    def stake(at):
        return 1 if at == 0 else sum(stake(holder) * shares for holder, shares, _ in group[at])

    @cache
    def votes(at):
        return 1 if at == 0 else sum(part for holder, _, part in group[at] if votes(holder) > HALF)

    expected = {f"C{at}": [str(stake(at)), str(votes(at))] for at in range(1, len(group))}
    rows = [re.split("  +", line) for line in run("table", group).splitlines()[3:]]
    assert {row[0]: row[4:] for row in rows if row[1] != "Parent"} == expected

    drawn, shaded = [], set()
    for box in xml.fromstring(run("chart", group)).iterfind(f".//{SVG}g[{SVG}title]"):
        names = box.find(f"{SVG}title").text.split("\n")
        drawn += names
        if box.get("class").startswith("controlled"):
            shaded.update(names)
    assert sorted(drawn) == sorted(f"C{at}" for at in range(len(group)))
    assert shaded == {f"C{at}" for at in range(1, len(group)) if votes(at) > HALF}


check(wide_group(3000))
check(ladder(200))
