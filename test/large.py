#!/usr/bin/env python3
"""Runs large groups through the built program, and checks them with Python's own fractions."""
import os
import random
import re
import subprocess
import tempfile
import xml.etree.ElementTree as xml
from fractions import Fraction
from functools import cache

SVG = "{http://www.w3.org/2000/svg}"
HALF = Fraction(1, 2)


def wide_group(size):
    """Returns each company's holdings as (holder, shares, votes). Only the first fifth hold any."""
    rng = random.Random(1)
    group = [[]]
    for at in range(1, size):
        candidates = range(min(at, size // 5))
        holders = rng.sample(candidates, 2 if at > 1 and rng.random() < 0.15 else 1)
        part = lambda: Fraction(rng.choice([7, 7, 7, 4, 3]), 7 * len(holders))
        group.append([(holder, part(), part()) for holder in holders])
    return group


def ladder(rungs):
    """Each company is held by both on the rung above, so the chains double with each rung."""
    group = [[], [(0, Fraction(1), Fraction(1))], [(0, Fraction(1), Fraction(1))]]
    for left in range(1, 2 * rungs, 2):
        holdings = [(left, Fraction(1, 3), HALF), (left + 1, Fraction(4, 7), Fraction(1, 99))]
        group += [holdings, holdings]
    return group


def own_thresholds(group):
    """Gives every fifth company its own, starting with the parent. Some are met exactly."""
    return {at: Fraction(at % 7, 7) for at in range(0, len(group), 5)}


def run(command, group, owns, *options):
    lines = ["parent: C0", "threshold: 50%"]
    lines += [f"control: C{at} | {own.numerator}/{own.denominator}" for at, own in owns.items()]
    for at, holdings in enumerate(group):
        lines.append(f"hotel: C{at}")
        for holder, *parts in holdings:
            written = " | ".join(f"{part.numerator}/{part.denominator}" for part in parts)
            lines.append(f"holding: C{holder} | C{at} | {written}")
    random.Random(2).shuffle(lines)
    listing = "\n".join(lines).encode()
    arguments = [os.environ["PROGRAM"], command, "-", *options]
    return subprocess.check_output(arguments, input=listing).decode()


def boxes(picture):
    """Yields each box's names, its look and words apart from any reference, and that reference."""
    for box in picture.iterfind(f".//{SVG}g[{SVG}title]"):
        words = " ".join(text.text for text in box.iterfind(f"{SVG}text"))
        found = re.search(r"(See|Continued on) sheets? [-\d, ]+", words)
        reference = found[0] if found else ""
        names = tuple(box.find(f"{SVG}title").text.split("\n"))
        yield names, (box.get("class"), words.replace(reference, "")), reference


def sheets_named(reference):
    runs = re.findall(r"(\d+)-?(\d*)", reference)
    return [number for first, last in runs for number in range(int(first), int(last or first) + 1)]


def check_sheets(group, owns, chart):
    folder = tempfile.mkdtemp(dir=".")
    index = [line.split() for line in run("sheets", group, owns, "-o", folder).splitlines()[1:]]
    homes = {name: int(number) for name, number in index}
    held_on = {name: set() for name in homes}
    for at, holdings in enumerate(group):
        for holder, _, _ in holdings:
            held_on[f"C{holder}"].add(homes[f"C{at}"])

    usual = {names: look for names, look, _ in boxes(chart)}
    at_home = []
    for number in range(1, len(os.listdir(folder)) + 1):
        sheet = xml.parse(f"{folder}/sheet-{number:03}.svg").getroot()
        assert (sheet.get("width"), sheet.get("height")) == ("1650", "1170")
        line_count = 0
        for names, look, reference in boxes(sheet):
            assert look == usual[names]
            if reference.startswith("See"):
                assert sheets_named(reference) == [homes[names[0]]]
            else:
                assert sheets_named(reference) == sorted(held_on[names[0]] - {number})
                at_home += [(name, number) for name in names]
                line_count += len(group[int(names[0][1:])])
        assert len(sheet.find(f".//{SVG}g[@class='lines']")) == line_count
    assert len(index) == len(group) and sorted(at_home) == sorted(homes.items())


def read_table(text):
    sentences, columns = text.split("\n\n")
    return sentences.splitlines(), [re.split("  +", line) for line in columns.splitlines()[1:]]


def check(group, owns):
    written = {f"C{at}": str(own) if own else "0%" for at, own in owns.items() if at != 0}

    def own_lines(rows):
        names = [row[0] for row in rows if row[0] in written]
        return [f"For {name}, control needs more than {written[name]}." for name in names]

    @cache
    def stake(at):
        return 1 if at == 0 else sum(stake(holder) * shares for holder, shares, _ in group[at])

    @cache
    def votes(at):
        return sum(part for holder, _, part in group[at] if is_ours(holder))

    def is_ours(at):
        return at == 0 or votes(at) > owns.get(at, HALF)

    expected = {f"C{at}": [str(stake(at)), str(votes(at))] for at in range(1, len(group))}
    sentences, rows = read_table(run("table", group, owns))
    assert sentences[1:] == own_lines(rows)
    assert {row[0]: row[4:] for row in rows if row[1] != "Parent"} == expected

    sentences, branch_rows = read_table(run("table", group, owns, "--branch", "C2"))
    assert sentences[2:] == own_lines(branch_rows)
    shown = {row[0] for row in branch_rows}
    assert len(shown) > 100 and branch_rows == [row for row in rows if row[0] in shown]

    chart = xml.fromstring(run("chart", group, owns))
    drawn, shaded = [], set()
    for names, (standing, words), _ in boxes(chart):
        drawn += names
        own = re.search(r"Control above (\S+)", words)
        assert {written.get(name) for name in names} == {own and own[1]}
        if standing.startswith("controlled"):
            shaded.update(names)
    assert sorted(drawn) == sorted(f"C{at}" for at in range(len(group)))
    assert shaded == {f"C{at}" for at in range(1, len(group)) if is_ours(at)}
    check_sheets(group, owns, chart)


for sample in wide_group(3000), ladder(200):
    check(sample, {})
    check(sample, own_thresholds(sample))
