#!/usr/bin/env python3
"""Runs large groups through the built program, and checks them with Python's own fractions."""
import os
import random
import re
import subprocess
import tempfile
import xml.etree.ElementTree as xml
from fractions import Fraction
from functools import cache

SVG = "{http://www.w3.org/2000/svg}"
HALF = Fraction(1, 2)


def wide_group(size):
    """Returns each company's holdings as (holder, shares, votes). Only the first fifth hold any."""
    rng = random.Random(1)
    group = [[]]
    for at in range(1, size):
        candidates = range(min(at, size // 5))
        holders = rng.sample(candidates, 2 if at > 1 and rng.random() < 0.15 else 1)
        part = lambda: Fraction(rng.choice([7, 7, 7, 4, 3]), 7 * len(holders))
        group.append([(holder, part(), part()) for holder in holders])
    return group


def ladder(rungs):
    """Each company is held by both on the rung above, so the chains double with each rung."""
    group = [[], [(0, Fraction(1), Fraction(1))], [(0, Fraction(1), Fraction(1))]]
    for left in range(1, 2 * rungs, 2):
        holdings = [(left, Fraction(1, 3), HALF), (left + 1, Fraction(4, 7), Fraction(1, 99))]
        group += [holdings, holdings]
    return group


def run(command, group, *options):
    lines = ["parent: C0", "threshold: 50%"]
    for at, holdings in enumerate(group):
        lines.append(f"hotel: C{at}")
        for holder, *parts in holdings:
            written = " | ".join(f"{part.numerator}/{part.denominator}" for part in parts)
            lines.append(f"holding: C{holder} | C{at} | {written}")
    random.Random(2).shuffle(lines)
    listing = "\n".join(lines).encode()
    arguments = [os.environ["PROGRAM"], command, "-", *options]
    return subprocess.check_output(arguments, input=listing).decode()


def boxes(picture):
    """Yields each box's names, its look and words apart from any reference, and that reference."""
    for box in picture.iterfind(f".//{SVG}g[{SVG}title]"):
        words = " ".join(text.text for text in box.iterfind(f"{SVG}text"))
        found = re.search(r"(See|Continued on) sheets? [-\d, ]+", words)
        reference = found[0] if found else ""
        names = tuple(box.find(f"{SVG}title").text.split("\n"))
        yield names, (box.get("class"), words.replace(reference, "")), reference


def sheets_named(reference):
    runs = re.findall(r"(\d+)-?(\d*)", reference)
    return [number for first, last in runs for number in range(int(first), int(last or first) + 1)]


def check_sheets(group, chart):
    folder = tempfile.mkdtemp(dir=".")
    index = [line.split() for line in run("sheets", group, "-o", folder).splitlines()[1:]]
    homes = {name: int(number) for name, number in index}
    held_on = {name: set() for name in homes}
    for at, holdings in enumerate(group):
        for holder, _, _ in holdings:
            held_on[f"C{holder}"].add(homes[f"C{at}"])

    usual = {names: look for names, look, _ in boxes(chart)}
    at_home = []
    for number in range(1, len(os.listdir(folder)) + 1):
        sheet = xml.parse(f"{folder}/sheet-{number:03}.svg").getroot()
        assert (sheet.get("width"), sheet.get("height")) == ("1650", "1170")
        line_count = 0
        for names, look, reference in boxes(sheet):
            assert look == usual[names]
            if reference.startswith("See"):
                assert sheets_named(reference) == [homes[names[0]]]
            else:
                assert sheets_named(reference) == sorted(held_on[names[0]] - {number})
                at_home += [(name, number) for name in names]
                line_count += len(group[int(names[0][1:])])
        assert len(sheet.find(f".//{SVG}g[@class='lines']")) == line_count
    assert len(index) == len(group) and sorted(at_home) == sorted(homes.items())


def check(group):
    @cache
    def stake(at):
        return 1 if at == 0 else sum(stake(holder) * shares for holder, shares, _ in group[at])

    @cache
    def votes(at):
        return 1 if at == 0 else sum(part for holder, _, part in group[at] if votes(holder) > HALF)

    expected = {f"C{at}": [str(stake(at)), str(votes(at))] for at in range(1, len(group))}
    rows = [re.split("  +", line) for line in run("table", group).splitlines()[3:]]
    assert {row[0]: row[4:] for row in rows if row[1] != "Parent"} == expected

    extract = run("table", group, "--branch", "C2").splitlines()[4:]
    branch_rows = [re.split("  +", line) for line in extract]
    shown = {row[0] for row in branch_rows}
    assert len(shown) > 100 and branch_rows == [row for row in rows if row[0] in shown]

    chart = xml.fromstring(run("chart", group))
    drawn, shaded = [], set()
    for names, (standing, _), _ in boxes(chart):
        drawn += names
        if standing.startswith("controlled"):
            shaded.update(names)
    assert sorted(drawn) == sorted(f"C{at}" for at in range(len(group)))
    assert shaded == {f"C{at}" for at in range(1, len(group)) if votes(at) > HALF}
    check_sheets(group, chart)


check(wide_group(3000))
check(ladder(200))
