#!/usr/bin/env python3
"""Asks for advice on 1,600 positions of 20,000 readings, with the widest search. It checks what
each position is said to pass with against the verdicts on orders that have the divided bands."""
import math
import pathlib
import re
from decimal import Decimal

import harness

POSITIONS, READINGS, KINDS, REACH = 1600, 20_000, 7, 500
BANDS = [(500_000, 540_000, "average <= 0.3"), (510_123, 533_777, "peak <= 0.5")]


def write_order(step):
    order = "max-gap 0.1\n"
    for index, (low, high, limit) in enumerate(BANDS):
        low, high = low * 1000 // (1000 + step), -(-high * 1000 // (1000 + step))
        order += f"band b{index} {low / 1000:.3f} {high / 1000:.3f}\n{limit}\n"
    pathlib.Path("order.txt").write_text(order)


def spectrum(kind):
    wavelengths = [300 + i / 25 for i in range(READINGS)]
    return "".join(f"{nm:.3f},{0.5 - 0.4 * math.cos((nm - 490 - 7 * kind) / 25):.4f}\n"
                   for nm in wavelengths)


spectra = [spectrum(kind) for kind in range(KINDS)]
harness.make_chamber("few", spectra, KINDS, "uncertainty 0.02\n")
harness.make_chamber("full", spectra, POSITIONS, "uncertainty 0.02\n")

passing = [set() for _ in range(KINDS)]
for step in range(-REACH, REACH + 1):
    write_order(step)
    for kind in re.findall(r"P(\d) pass", harness.check("few", "--max-shift", "0").stdout):
        passing[int(kind)].add(step)

write_order(0)
plain = harness.check("full")
advised = harness.timed_check(f"advice on {POSITIONS} positions",
                              "full", "--next-run", "--max-correction", "50")
assert advised.returncode == plain.returncode == 1
assert advised.stdout.startswith(plain.stdout + "\nNext run: ")


def steps_in(text):
    return [int(Decimal(number) * 10) for number in re.findall(r"([-+]?[\d.]+)%", text)]


first, second, *rest = advised.stdout[len(plain.stdout) + 1:].splitlines()
rows = [line for line in rest if line.startswith("  P")]
assert len(rows) == POSITIONS
for i, row in enumerate(rows):
    ranges = [steps_in(part) for part in row.split(", ")]
    listed = {step for ends in ranges for step in range(ends[0], ends[-1] + 1)}
    assert row.split()[0] == f"P{i}" and listed == passing[i % KINDS], row

counts = {step: sum(step in passing[i % KINDS] for i in range(POSITIONS))
          for step in range(-REACH, REACH + 1)}
step = steps_in(first)[0] * (1 if first.endswith("thicker.") else -1)
assert counts[step] == max(counts.values()) == int(second.split()[0]) > counts[0], (first, second)
