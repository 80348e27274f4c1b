#!/usr/bin/env python3
# Opens a review with 400 of each entry and a set in a quarter of the rows, checks that a change
# takes under a second, and compares the saved report with the weak spots that are worked out here.
import functools, operator, random, re
from driver import report_without_first_safeguard

size = 400
rng = random.Random(1)
everything = (1 << size) - 1


# A row is its plain marks, and its set, which may be empty.
def draw_row(columns):
    marks = sorted(rng.sample(columns, rng.randint(2, 4)))
    members = sorted(rng.sample(marks, rng.randint(2, len(marks)))) if rng.random() < 0.25 else []
    return [each for each in marks if each not in members], members


# Supports rely on earlier ones, apart from a few marks that make circles.
supports = [draw_row(range(i)) if i >= 20 else ([], []) for i in range(size)]
for user in rng.sample(range(300, size), 20):
    plain, members = supports[user]
    if members and members[-1] >= 20:
        supports[members[-1]][0].append(user)
safeguards = [draw_row(range(size)) for _ in range(size)]
hazards = [rng.sample(range(size), rng.randint(2, 6)) for _ in range(size)]


def entries(prefix, rows):
    return [
        {
            "name": f"{prefix}{i}",
            "relies_on": [f"S{each}" for each in plain],
            "one_of": [[f"S{each}" for each in members]],
            "relies_on_nothing": not plain and not members,
        }
        for i, (plain, members) in enumerate(rows)
    ]


report, seconds = report_without_first_safeguard({
    "hazards": [
        {"name": f"H{i}", "safeguards": [f"G{each}" for each in row]} for i, row in enumerate(hazards)
    ],
    "safeguards": entries("G", safeguards),
    "supports": entries("S", supports),
})
assert seconds < 1


def behind(direct):
    found = set(direct)
    while more := {each for support in found for each in sum(supports[support], [])} - found:
        found |= more
    return found


circular = [each for each in range(size) if each in behind(supports[each][1])]
uncounted = "; ".join(f"S{i} ({' or '.join(f'S{each}' for each in supports[i][1])})" for i in circular)
assert circular and f"\nBackups not counted: {uncounted}\n" in report
for each in circular:
    supports[each] = sum(supports[each], []), []


# Where the program lets one pair of failures spread at a time, this has a bit for each second
# failure, and works out all the pairs that have one first failure together.
def row_bits(row, lost):
    plain, members = row
    by_set = functools.reduce(operator.and_, (lost[each] for each in members)) if members else 0
    return functools.reduce(operator.or_, (lost[each] for each in plain), by_set)


def seconds_that_remove(first):
    lost = [everything if each == first else 1 << each for each in range(size)]
    earlier = None
    while lost != earlier:
        earlier = lost.copy()
        for each, row in enumerate(supports):
            lost[each] |= row_bits(row, lost)
    return [row_bits(row, lost) for row in safeguards]


removed = [seconds_that_remove(first) for first in range(size)]
sections = {part.split(":")[0]: part + "\n" for part in report.split("\n\n")}
assert "together removing" in report

for number, marked in enumerate(hazards):
    counted = [each for each in marked if each != 0]
    fatal = [functools.reduce(operator.and_, (bits[each] for each in counted)) for bits in removed]
    singles = [each for each in range(size) if fatal[each] >> each & 1]
    others = [each for each in range(size) if each not in singles]
    pairs = [(a, b) for a in others for b in others if a < b and fatal[a] >> b & 1]

    section = sections[f"H{number}"]
    block = re.search(r"Single failures.*\n((?:    .*\n)*)", section)
    listed = re.findall(r"^    S(\d+)$", block[1] if block else "", re.M)
    assert list(map(int, listed)) == singles, section
    listed = re.findall(r"^    S(\d+)(?: \(.*\))? \+ S(\d+)", section, re.M)
    assert [(int(a), int(b)) for a, b in listed] == pairs, section
