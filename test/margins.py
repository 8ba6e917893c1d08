#!/usr/bin/env python3
"""Checks many margins on a large trial with the built program, and compares them with a model."""
import os
import random
import subprocess
from fractions import Fraction
from pathlib import Path

VARIETIES, CONTROLS, OTHER_COLUMNS, SENTENCES = 500, 7, 19, 10_000
THRESHOLD = Fraction("0.35")


def written(value, places):
    """Rounds a value that isn't negative, with halves going up."""
    digits = str(int(value * 10**places + Fraction(1, 2))).rjust(places + 1, "0")
    return f"{digits[:-places]}.{digits[-places:]}" if places else digits


random.seed(1)
names = [f"Line {n}" + " (C)" * (n < CONTROLS) for n in range(VARIETIES)]
yields = {name: Fraction(random.randrange(8000, 10000, 5), 1000) for name in names}
leader = names[-1]
yields[leader] = Fraction("10.445")
table = ["Variety,Yield (t/ha)" + "".join(f",Score {n}" for n in range(OTHER_COLUMNS))]
for name, value in [*yields.items(), ("LSD", THRESHOLD)]:
    table.append(f"{name},{written(value, 3)}" + ",1.5" * OTHER_COLUMNS)
Path("results.csv").write_text("\n".join(table))
yields["controls"] = sum(yields[name] for name in names[:CONTROLS]) / CONTROLS

formulas = {
    "vs": lambda a, b: abs(a - b),
    "% vs": lambda a, b: 100 * abs(a - b) / b,
    "% of": lambda a, b: 100 * a / b,
}


def link(a, form, b, places):
    figure = written(formulas[form](yields[a], yields[b]), places)
    return f"{{{a} {form} {b} | Yield (t/ha) | {places}}}", figure


def claim():
    """Returns a wording, each pair of a winner and a loser, and which of the two a percent is of."""
    a, b = random.sample(names[CONTROLS:], 2)
    if random.random() < 0.1:
        others = [(leader, name) for name in names[:-1]]
        return random.choice([
            (f"{leader} had the highest yield, by @.", [max(others, key=lambda pair: yields[pair[1]])], 1),
            (f"{leader} outyielded all the others by @.", others, 1),
        ])
    return random.choice([
        (f"{a} outyielded {b} by @.", [(a, b)], 1),
        (f"{b} was outyielded by {a} by @.", [(a, b)], 1),
        (f"{a} yielded @ more than {b}.", [(a, b)], 1),
        (f"{b} yielded @ less than {a}.", [(a, b)], 0),
        (f"{a} outyielded the controls by @.", [(a, name) for name in names[:CONTROLS]], 1),
    ])


source, printed, untrue = [], [], []
for _ in range(SENTENCES):
    wording, pairs, base = claim()
    form, unit = random.choice([("vs", " t/ha"), ("% vs", "%")])
    hedge, places = random.choice(["", "about ", "at least "]), random.randrange(4)
    exact = [formulas[form](yields[pair[1 - base]], yields[pair[base]]) for pair in pairs]
    pair = pairs[exact.index(min(exact))]
    linked, figure = link(pair[1 - random.choice([base, base, 0])], form, pair[base], places)
    if random.random() < 0.5:
        linked = figure = written(Fraction(figure) + random.choice([0, 0, Fraction(1, 10**places)]), places)

    if hedge == "at least ":
        is_right = all(value >= Fraction(figure) for value in exact)
    else:
        is_right = all(written(value, places) == figure for value in exact)
    sentence = wording.replace("@", hedge + figure + unit)
    if not (is_right and Fraction(figure) > 0 and all(yields[a] - yields[b] >= THRESHOLD for a, b in pairs)):
        untrue.append(f"not true: {sentence}")

    sides = random.sample([random.choice(names), "controls"], 2)
    extra = link(sides[0], random.choice(list(formulas)), sides[1], random.randrange(7))
    source.append(wording.replace("@", hedge + linked + unit) + f" See {extra[0]}.")
    printed.append(f"{sentence} See {extra[1]}.")
Path("report.txt").write_text("\n\n".join(source))

command = [os.environ["PROGRAM"], "--print", "report.txt", "results.csv"]
run = subprocess.run(command, capture_output=True, encoding="utf-8", timeout=120)
assert run.returncode == 1 and run.stdout == "\n\n".join(printed)
assert [line for line in run.stderr.splitlines() if not line.startswith(" ")] == untrue
assert SENTENCES / 10 < len(untrue) < SENTENCES * 9 / 10
