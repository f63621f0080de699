"""Writes a made-up coating run into a folder: python3 demo/make_run.py FOLDER

Each spectrum is worked out from a three-layer coating on glass, with a little noise.
"""
import math
import pathlib
import random
import sys

SHEET = """uncertainty 0.02
row .  A2 A3 .
row B1 B2 B3 B4
row C1 C2 C3 C4
row .  D2 D3 .
"""
GLASS = 1.52

# The layers come out thinner toward one side of the chamber.
THICKNESS = {"A2": 1.0, "A3": 0.99, "B1": 1.01, "B2": 1.0, "B3": 0.99, "B4": 0.94,
             "C1": 1.02, "C2": 1.0, "C3": 0.97, "C4": 0.93, "D2": 1.0, "D3": 0.99}


def reflectance(nm, thickness, top_index):
    b, c = 1, GLASS
    for index, quarter_waves in [(1.65, 1), (2.1, 2), (top_index, 1)]:
        phase = math.pi / 2 * quarter_waves * 525 * thickness / nm
        cos, i_sin = math.cos(phase), 1j * math.sin(phase)
        b, c = cos * b + i_sin * c / index, i_sin * index * b + cos * c
    return 100 * abs((b - c) / (b + c)) ** 2


def main():
    folder = pathlib.Path(sys.argv[1])
    folder.mkdir(parents=True, exist_ok=True)
    (folder / "run.txt").write_text(SHEET)
    noise = random.Random(1)
    for name, thickness in THICKNESS.items():
        top_index = 1.45 if name == "D2" else 1.38  # This one's top layer is contaminated.
        end = 640 if name == "A3" else 780  # This one's scan was cut short.
        lines, nm = ["nm,%R"], 380.0
        while nm <= end:
            value = reflectance(nm, thickness, top_index) + 0.008 * (noise.random() - 0.5)
            lines.append(f"{nm:.2f},{value:.4f}")
            nm += 0.05 + (nm - 380) / 2000  # The readings spread out toward the red.
        (folder / f"{name}.csv").write_text("\n".join(lines) + "\n")


main()
