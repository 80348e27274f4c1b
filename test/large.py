#!/usr/bin/env python3
# Opens a large review in the built program, takes a safeguard out, and compares the saved report
# with the weak spots and verdicts that are worked out here. To try another size, pass the number of
# each entry.
import itertools, random, re, sys
from driver import report_without_first_safeguard

size = int(sys.argv[1]) if len(sys.argv) > 1 else 400
rng = random.Random(1)

# The supports form trees, with a few links across and back that make circles.
supports = [{rng.randrange(i)} if i >= 20 else set() for i in range(size)]
for _ in range(size // 20):
    one, other = rng.sample(range(size), 2)
    supports[one].add(other)
safeguards = [set(rng.sample(range(size), rng.randint(0, 4))) for _ in range(size)]
hazards = [set(rng.sample(range(size), rng.randint(1, 6))) for _ in range(size)]
hazards[0] = {0, 1}
hazards[1] = set(range(size))
safeguards[0], safeguards[1] = {0}, {1}

# Every fourth support with an empty row is unassessed, and the others rely on nothing.
empty = [each for each in range(size) if not supports[each]]
blank = set(empty[::4])


def entries(prefix, field, column_prefix, rows):
    return [
        {"name": f"{prefix}{i}", field: [f"{column_prefix}{column}" for column in row]}
        for i, row in enumerate(rows)
    ]


support_entries = entries("S", "relies_on", "S", supports)
for each in set(empty) - blank:
    support_entries[each]["relies_on_nothing"] = True

review = {
    "hazards": entries("H", "safeguards", "G", hazards),
    "safeguards": entries("G", "relies_on", "S", safeguards),
    "supports": support_entries,
}
report, _ = report_without_first_safeguard(review)

# Loading it in place of another gives the same report, apart from the time in its first line.
other = {**review, "hazards": review["hazards"][:0:-1], "supports": support_entries[::-1]}
after_load, _ = report_without_first_safeguard(review, opened_on=other)
assert after_load.split("\n", 1)[1] == report.split("\n", 1)[1]


def behind(direct):
    found = set(direct)
    while more := {needed for support in found for needed in supports[support]} - found:
        found |= more
    return found


def weak_spots(needs):
    singles = set.intersection(*needs) if needs else set()
    others = sorted(set().union(*needs) - singles)
    return singles, {
        (a, b) for a in others for b in others
        if a < b and all(a in each or b in each for each in needs)
    }


# From 0, with no safeguard, to 4 for HOLDS.
def rank(needs):
    singles, pairs = weak_spots(needs)
    has_three = any(not (a & b or a & c or b & c) for a, b, c in itertools.combinations(needs, 3))
    return [not needs, bool(singles), bool(pairs), not has_three, True].index(True)


sections = {part.split(":")[0]: part for part in report.split("\n\n")}

for number, marked in enumerate(hazards):
    needs = [behind(safeguards[each]) for each in marked if each != 0 and safeguards[each]]
    singles, pairs = weak_spots(needs)
    relied_on = set().union(*needs)

    section = sections[f"H{number}"] + "\n"
    block = re.search(r"Single failures.*\n((?:    .*\n)*)", section)
    listed = re.findall(r"^    S(\d+)$", block[1] if block else "", re.M)
    assert set(map(int, listed)) == singles, section
    listed = re.findall(r"^    S(\d+) \(.*\) \+ S(\d+) ", section, re.M)
    assert {(int(a), int(b)) for a, b in listed} == pairs, section

    in_service = sorted(marked - {0})
    unassessed = "; ".join(f"G{each}" for each in in_service if not safeguards[each])
    assert "".join(re.findall(r"Unassessed, so not counted: (.*)", section)) == unassessed, section
    assert ("Out for maintenance: G0\n" in section) == (0 in marked), section

    doubted = "; ".join(f"S{each}" for each in sorted(relied_on & blank))
    assert "".join(re.findall(r"Unassessed supports: (.*)", section)) == doubted, section

    shared = {each for each in relied_on - singles if sum(each in need for need in needs) > 1}
    block = re.search(r"Shared supports.*\n((?:    .*\n)*)", section)
    listed = re.findall(r"^    S(\d+)$", block[1] if block else "", re.M)
    assert set(map(int, listed)) == shared, section

    titles = ["UNASSESSED", "ONE FAILURE", "TWO FAILURES", "UNDER THREE", "HOLDS"]
    place = rank(needs)
    verdict = titles[place] if in_service else "UNGUARDED"
    if place >= 2 and rank([each for each in needs if not each & blank]) < place:
        verdict += "?"
    assert section.startswith(f"H{number}: {verdict}\n"), section

assert "H0: ONE FAILURE" in sections["H0"]
