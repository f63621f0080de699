#!/usr/bin/env python3
"""Runs the built program on a full chamber, where its real vector code does the work, and checks
every average, worst reading and verdict against a plain scan in exact arithmetic."""
import pathlib
import random
import re
from decimal import Decimal
from fractions import Fraction

import harness

SIDE, READINGS, UNCERTAINTY = 14, 10_000, 20_000
AVERAGE_LIMIT, PEAK_LIMIT = 600_000, 1_000_000
rng = random.Random(2)

# Wavelengths count thousandths of a nanometer, and values millionths of a percent.
wavelengths = [300_000]
while len(wavelengths) < READINGS:
    wavelengths.append(wavelengths[-1] + rng.randint(1, 300))
bands = {"wide": (700, 9300), "short": (1001, 1006), "odd": (4003, 6050)}  # as indexes


def decimal(units, places):
    return f"{units // 10**places}.{units % 10**places:0{places}}"


def units_of(text, places):
    return int(Decimal(text).scaleb(places))


def verdict(figure, limit):
    if figure + UNCERTAINTY <= limit:
        return "pass"
    return "FAIL" if figure - UNCERTAINTY > limit else "RETEST"


def expected_rows(values):
    for band, (first, last) in bands.items():
        worst, area = first, 0
        for i in range(first + 1, last + 1):
            area += (wavelengths[i] - wavelengths[i - 1]) * (values[i] + values[i - 1])
            if values[i] > values[worst]:
                worst = i
        average = Fraction(area, 2 * (wavelengths[last] - wavelengths[first]))
        reading = (values[worst], wavelengths[worst])
        yield (band, "average", -(-average // 1), verdict(average, AVERAGE_LIMIT), *reading)
        yield (band, "peak", values[worst], verdict(values[worst], PEAK_LIMIT), *reading)


def printed_row(line):
    band, statistic, _, _, measured, _, outcome, value, _, nm, _ = line.split()
    return (band, statistic, units_of(measured, 6), outcome, units_of(value, 6), units_of(nm, 3))


order = "max-gap 0.3\n"
for band, (first, last) in bands.items():
    order += f"band {band} {decimal(wavelengths[first], 3)} {decimal(wavelengths[last], 3)}\n"
    order += f"average <= {decimal(AVERAGE_LIMIT, 6)}\npeak <= {decimal(PEAK_LIMIT, 6)}\n"
pathlib.Path("order.txt").write_text(order)

folder = pathlib.Path("run")
folder.mkdir()
rows = [[f"{chr(65 + y)}{x + 1}" for x in range(SIDE)] for y in range(SIDE)]
sheet = "".join(f"row {' '.join(row)}\n" for row in rows)
(folder / "run.txt").write_text(f"uncertainty {decimal(UNCERTAINTY, 6)}\n{sheet}")

expected, columns = {}, [decimal(wavelength, 3) for wavelength in wavelengths]
for name in sum(rows, []):
    ceiling, grain = rng.choice([900_000, 1_000_000, 1_100_000]), rng.choice([1, 10_000])
    values = rng.choices(range(0, ceiling, grain), k=READINGS)  # A coarse grain makes ties.
    dropped = rng.choice(["", "0"])  # Without their last zeros, the lines are ragged.
    lines = [f"{nm},{decimal(value, 6).rstrip(dropped)}\n" for nm, value in zip(columns, values)]
    (folder / f"{name}.csv").write_text("nm,%R\n" + "".join(lines[::rng.choice([1, -1])]))
    expected[name] = list(expected_rows(values))

done = harness.timed_check(f"{len(expected)} positions of {READINGS} readings", "run", "--all")
assert done.returncode == 1

chamber_map, _, *sections = done.stdout.split("\n\n")
mapped = dict(re.findall(r"(\w+) (pass|FAIL|RETEST)", chamber_map))
assert set(mapped.values()) == {"pass", "FAIL", "RETEST"}
for (name, wanted), section in zip(expected.items(), sections, strict=True):
    title, _, *lines = section.splitlines()
    overall = max((row[3] for row in wanted), key=["pass", "RETEST", "FAIL"].index)
    assert title == f"{name} {overall}" and mapped[name] == overall, section
    assert [printed_row(line) for line in lines[:len(wanted)]] == wanted, (section, wanted)

# The same run, as an instrument that's set up for Germany would write it, with a footer.
for path in folder.glob("*.csv"):
    text = path.read_text().replace(",", ";").replace(".", ",")
    path.write_text(f"{text}\n{path.stem}\n07.01.2027 10:00\nSpalt (nm);2,0")
with (folder / "run.txt").open("a") as file:
    file.write("decimal comma\n")
again = harness.check("run", "--all")
assert again.returncode == 1
assert again.stdout == done.stdout, "decimal commas or a footer changed the report"
