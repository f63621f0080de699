#!/usr/bin/env python3
"""Checks which links in a run's folder are followed, and what's said of the others."""
import os
import pathlib
import threading

import harness

HERE = os.path.realpath(".")
SHEET = "uncertainty 0.02\nrow A1\n"
pathlib.Path("order.txt").write_text("max-gap 10\nband b 850 870\npeak <= 0.5\n")
for folder in ["run/sub/deep", "other"]:
    os.makedirs(folder)
for name, value in [("run/good", 0.1), ("run/sub/good", 0.1), ("run/sub/only", 0.1),
                    (os.fsdecode(b"run/\xff"), 0.1), ("run/only", 9), ("other/good", 0.1)]:
    pathlib.Path(name).write_text(f"850,{value}\n860,{value}\n870,{value}\n")
for name in ["run/run.txt", "run/sheet", "other/sheet"]:
    pathlib.Path(name).write_text(SHEET)
for name, target in [("latest", "run"), ("run/down", "sub/deep"), ("run/sub/up", "../good"),
                     ("run/absolute", f"{HERE}/run/sub"), ("other/back", "../run/good")]:
    os.symlink(target, name)
os.mkfifo("run/pipe")


def expect(folder, code, text):
    done = harness.Check(folder).finish()
    assert done.returncode == code and text in done.stdout + done.stderr, done


def link(name, target):
    pathlib.Path(name).unlink(missing_ok=True)
    os.symlink(target, name)
    print(f"{name} -> {target!r}")


followed = ["good", "./sub//good", "sub/../good", "sub/up", "down/../only", "absolute/good",
            b"\xff", f"{HERE}/run/good", f"{HERE}/run/down/../only"]
missing = ["none", "sub/none", "none/../good", f"{HERE}/run/none"]
refused = {
    "access is denied": ["..", "../run/good", "../other/good", "../other/back", "../other/none",
                          f"{HERE}/other/good", f"{HERE}/run/../other/good", "/dev/null"],
    "it isn't a folder": ["good/", "good/x", "good/../good", f"{HERE}/run/good/"],
    "it's a folder": [".", "sub", "down/", f"{HERE}/run"],
    "it's a pipe": ["pipe"],
    "the path or the operation is invalid": ["A1.csv"],
}
for folder in ["run", "latest"]:
    for target in followed + [f"{HERE}/{folder}/good"]:
        link("run/A1.csv", target)
        expect(folder, 0, "A1 pass")
    for target in missing:
        link("run/A1.csv", target)
        expect(folder, 3, "A1.csv is missing.")
    for reason, targets in refused.items():
        for target in targets:
            link("run/A1.csv", target)
            expect(folder, 2, f"coatcheck: {folder}/A1.csv: {reason}")

# Unlike a spectrum's link, that of run.txt may leave the folder if it comes back.
link("run/A1.csv", "good")
for target in ["sheet", f"{HERE}/run/sheet", f"{HERE}/latest/sheet", "../run/sheet"]:
    link("run/run.txt", target)
    expect("run", 0, "A1 pass")
link("run/run.txt", "../other/sheet")
expect("run", 2, "coatcheck: run/run.txt: access is denied")
link("run/run.txt", "none")
expect("run", 2, "coatcheck: run/run.txt: no such file or folder")
expect("none", 2, "coatcheck: none/run.txt: no such file or folder")

link("run/run.txt", "pipe")
threading.Thread(target=pathlib.Path("run/pipe").write_text, args=[SHEET], daemon=True).start()
expect("run", 0, "A1 pass")
