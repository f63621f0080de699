"""Writes a day's runs to time the tool on: python3 bench/make_load.py FOLDER [SIDE [STYLE]]

The chamber has 40 by 40 positions of 20,000 readings, or 480 MB. FOLDER gets order.txt too.
"""
import itertools
import math
import multiprocessing
import pathlib
import random
import sys

ORDER = """max-gap 0.5
band visible 430 670
  average <= 0.25
  peak <= 0.55
band blue 450 500
  average <= 0.2
band green 500 570
  ripple <= 0.2
  peak <= 0.3
band laser 531 533
  peak <= 0.25
band red 560 660
  average <= 0.22
"""
STYLES = {
    "fixed": lambda nm, value: f"{nm:.3f},{value:.4f}\n",
    "trimmed": lambda nm, value: f"{nm},{round(value, 4)}\n",
    "padded": lambda nm, value: f"{nm:10.3f}\t{value:11.6f}\r\n",
    "exponent": lambda nm, value: f"{nm:.5E};{value:.5E}\n",
    "long": lambda nm, value: f"{nm},{value}\n",
}
READINGS, GLASS = 20_000, 1.52


def reflectance(nm, thickness, top_index):
    b, c = 1, GLASS
    for index, quarter_waves in [(1.65, 1), (2.1, 2), (top_index, 1)]:
        phase = math.pi / 2 * quarter_waves * 525 * thickness / nm
        cos, i_sin = math.cos(phase), 1j * math.sin(phase)
        b, c = cos * b + i_sin * c / index, i_sin * index * b + cos * c
    return 100 * abs((b - c) / (b + c)) ** 2


def write_spectrum(folder, side, style, x, y):
    rng = random.Random(y * side + x)
    radius = math.hypot(x - (side - 1) / 2, y - (side - 1) / 2) / (side / 2)
    thickness = 1.01 - 0.06 * radius**2 + rng.gauss(0, 0.002)
    top_index = 1.45 if rng.random() < 0.03 else 1.38  # No shift explains a contaminated layer.
    curve = [reflectance(nm, thickness, top_index) for nm in range(350, 852)]
    steps = list(itertools.accumulate(rng.uniform(1, 4) for _ in range(READINGS - 1)))
    lines = ["nm,%R\n"]
    for step in [0] + steps:
        at = 500 * step / steps[-1]
        low = int(at)
        value = curve[low] + (curve[low + 1] - curve[low]) * (at - low) + rng.gauss(0, 0.002)
        lines.append(STYLES[style](round(350 + at, 3), value))
    (folder / f"R{y + 1}C{x + 1}.csv").write_text("".join(lines))


def main():
    folder = pathlib.Path(sys.argv[1])
    side = int(sys.argv[2]) if len(sys.argv) > 2 else 40
    style = sys.argv[3] if len(sys.argv) > 3 else "fixed"
    folder.mkdir(parents=True, exist_ok=True)
    (folder / "order.txt").write_text(ORDER)
    rows = [" ".join(f"R{y + 1}C{x + 1}" for x in range(side)) for y in range(side)]
    (folder / "run.txt").write_text("uncertainty 0.02\n" + "".join(f"row {r}\n" for r in rows))
    with multiprocessing.Pool() as pool:
        places = itertools.product(range(side), repeat=2)
        pool.starmap(write_spectrum, [(folder, side, style, x, y) for x, y in places])


if __name__ == "__main__":
    main()
