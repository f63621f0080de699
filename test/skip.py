#!/usr/bin/env python3
"""Skips 1,000 stretches of spikes in 1,600 positions of 20,000 readings. It checks the report and
the advice against those on the same run with those readings deleted from the files."""
import math
import pathlib
import random

import harness

POSITIONS, READINGS, KINDS, STRETCHES = 1600, 20_000, 7, 1000
rng = random.Random(3)

# Wavelengths count thousandths of a nanometer. Half of the stretches begin right on a reading.
wavelengths = range(500_000, 500_000 + 40 * READINGS, 40)
starts = [rng.choice(wavelengths) + rng.choice([0, 1]) for _ in range(STRETCHES)]
stretches = [(start, start + rng.choice([0, 39, 40, 400])) for start in starts]
skipped = {nm for low, high in stretches for nm in range(low, high + 1)}
pathlib.Path("order.txt").write_text(
    "max-gap 2\nband wide 830 890\naverage <= 0.3\nband narrow 840 880\nripple <= 0.25\n")


def line(kind, nm):
    value = 0.5 - 0.4 * math.cos((nm / 1000 - 830 - 9 * kind) / 35)
    return f"{nm / 1000:.3f},{rng.choice([-3, 0.9, 150]) if nm in skipped else value:.4f}\n"


def report_on(name, measured, settings):
    spectra = ["".join(line(kind, nm) for nm in measured) for kind in range(KINDS)]
    harness.make_chamber(name, spectra, POSITIONS, settings)
    done = harness.timed_check(f"{POSITIONS} {name} positions", name, "--all", "--next-run")
    assert done.returncode == 1
    return done.stdout


ends = [(f"{low / 1000:.10g}", f"{high / 1000:.10g}") for low, high in stretches]
skips = "".join(f"skip {low} {high}\n" for low, high in ends)
notes = "".join(f"Readings from {low} to {high} nm were skipped.\n" for low, high in ends)
spiked = report_on("spiked", wavelengths, f"uncertainty 0.02\n{skips}")
unskipped = [nm for nm in wavelengths if nm not in skipped]
trimmed = report_on("trimmed", unskipped, "uncertainty 0.02\n")
assert "P3 pass" in trimmed and "P0 FAIL" in trimmed
assert spiked == trimmed.replace("to measure again\n", f"to measure again\n{notes}")
