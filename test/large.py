#!/usr/bin/env python3
"""Checks a long report on a large trial with the built program, and compares it with a model."""
import os
import random
import re
import subprocess
from decimal import ROUND_HALF_UP, Decimal
from pathlib import Path

VARIETIES, OTHER_COLUMNS, SENTENCES = 500, 40, 10_000
THRESHOLD = Decimal("0.35")

random.seed(1)
yields = {f"Line {n}": Decimal(random.randrange(8000, 10000, 5)) / 1000 for n in range(VARIETIES)}
names = list(yields)
yields[names[7]] = None

table = ["Variety,Yield (t/ha)" + "".join(f",Score {n}" for n in range(OTHER_COLUMNS))]
for name, value in [*yields.items(), ("LSD", THRESHOLD)]:
    table.append(f"{name},{'NA' if value is None else value}" + ",1.5" * OTHER_COLUMNS)
Path("results.csv").write_text("\n".join(table))

claims = {
    "outyielded": lambda gap: gap >= THRESHOLD,
    "yielded less than": lambda gap: -gap >= THRESHOLD,
    "was similar in yield to": lambda gap: abs(gap) < THRESHOLD,
}
source, printed, untrue, uncheckable = "", "", [], []
for at in range(SENTENCES):
    (a, b), wording = random.sample(names, 2), random.choice(list(claims))
    figure = "[missing]" if yields[a] is None else yields[a].quantize(Decimal("0.01"), ROUND_HALF_UP)
    sentence = f"{a} ({figure} t/ha) {wording} {b}."
    gap = "\n\n" if at % 5 == 4 else "  "
    source += f"{a} ({{{a} | Yield (t/ha) | 2}} t/ha) {wording} {b}.{gap}"
    printed += sentence + gap
    if yields[a] is None or yields[b] is None:
        uncheckable.append(f"uncheckable: {sentence}")
    elif not claims[wording](yields[a] - yields[b]):
        untrue.append(f"not true: {sentence}")
Path("report.txt").write_text(source)

command = [os.environ["PROGRAM"], "--print", "report.txt", "results.csv"]
run = subprocess.run(command, capture_output=True, encoding="utf-8", timeout=120)
assert run.returncode == 1 and run.stdout == printed
assert [line for line in run.stderr.splitlines() if not line.startswith(" ")] == untrue + uncheckable

# With a mark on every sentence, the text is the same, and so is the list, since each
# sentence on it is false or lacks a result. Only the false alarm is hidden.
ALARM = "Line 1 beat Line 2.\n"
Path("report.txt").write_text(re.sub(r"\.(?=\s)", ".{dismissed}", source + ALARM))
run = subprocess.run(command, capture_output=True, encoding="utf-8", timeout=120)
assert run.returncode == 1 and run.stdout == printed + ALARM
assert uncheckable and [line for line in run.stderr.splitlines() if not line.startswith(" ")] == untrue + uncheckable
