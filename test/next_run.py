#!/usr/bin/env python3
"""Asks for advice on 1,600 positions of 20,000 readings, with the widest search. It checks what
each position is said to pass with against the verdicts on orders that have the divided bands."""
import math
import os
import pathlib
import re
import subprocess
import time
from decimal import Decimal

SIDE, READINGS, KINDS, REACH = 40, 20_000, 7, 500
BANDS = [(500_000, 540_000, "average <= 0.3"), (510_123, 533_777, "peak <= 0.5")]


def write_order(step):
    order = "max-gap 0.1\n"
    for index, (low, high, limit) in enumerate(BANDS):
        low, high = low * 1000 // (1000 + step), -(-high * 1000 // (1000 + step))
        order += f"band b{index} {low / 1000:.3f} {high / 1000:.3f}\n{limit}\n"
    pathlib.Path("order.txt").write_text(order)


def check(folder, *options):
    done = subprocess.run([os.environ["PROGRAM"], "order.txt", folder, *options],
                          capture_output=True, text=True, timeout=60)
    assert done.stderr == "", done.stderr
    return done


# There are only a few different spectra, which the positions are links to.
few, full = pathlib.Path("few"), pathlib.Path("full")
few.mkdir()
full.mkdir()
for kind in range(KINDS):
    wavelengths = [300 + i / 25 for i in range(READINGS)]
    lines = [f"{nm:.3f},{0.5 - 0.4 * math.cos((nm - 490 - 7 * kind) / 25):.4f}\n"
             for nm in wavelengths]
    (few / f"P{kind}.csv").write_text("".join(lines))
for i in range(SIDE * SIDE):
    os.link(few / f"P{i % KINDS}.csv", full / f"P{i}.csv")
for folder, count in [(few, KINDS), (full, SIDE * SIDE)]:
    rows = [" ".join(f"P{i}" for i in range(at, min(at + SIDE, count)))
            for at in range(0, count, SIDE)]
    (folder / "run.txt").write_text("uncertainty 0.02\n" + "".join(f"row {r}\n" for r in rows))

passing = [set() for _ in range(KINDS)]
for step in range(-REACH, REACH + 1):
    write_order(step)
    for kind in re.findall(r"P(\d) pass", check(few, "--max-shift", "0").stdout):
        passing[int(kind)].add(step)

write_order(0)
plain = check(full)
start = time.monotonic()
advised = check(full, "--next-run", "--max-correction", "50")
print(f"advice on {SIDE * SIDE} positions took {time.monotonic() - start:.3f} s")
assert advised.returncode == plain.returncode == 1
assert advised.stdout.startswith(plain.stdout + "\nNext run: ")


def steps_in(text):
    return [int(Decimal(number) * 10) for number in re.findall(r"([-+]?[\d.]+)%", text)]


first, second, *rest = advised.stdout[len(plain.stdout) + 1:].splitlines()
rows = [line for line in rest if line.startswith("  P")]
assert len(rows) == SIDE * SIDE
for i, row in enumerate(rows):
    ranges = [steps_in(part) for part in row.split(", ")]
    listed = {step for ends in ranges for step in range(ends[0], ends[-1] + 1)}
    assert row.split()[0] == f"P{i}" and listed == passing[i % KINDS], row

counts = {step: sum(step in passing[i % KINDS] for i in range(SIDE * SIDE))
          for step in range(-REACH, REACH + 1)}
step = steps_in(first)[0] * (1 if first.endswith("thicker.") else -1)
assert counts[step] == max(counts.values()) == int(second.split()[0]) > counts[0], (first, second)
