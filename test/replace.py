#!/usr/bin/env python3
"""Replaces a run of 1,600 positions with another during the check, which has to give one run's
report or stop with exit code 2."""
import os
import pathlib
import shutil
import time

import harness

POSITIONS = 1600
pathlib.Path("order.txt").write_text("max-gap 10\nband b 850 870\npeak <= 0.5\n")


def make_run(name, failing, link, readings):
    folder = pathlib.Path(name)
    folder.mkdir()
    for kind, value in [("good", 0.1), ("bad", 9)]:
        lines = [f"{850 + i / 10:.1f},{value}\n" for i in range(readings)]
        (folder / kind).write_text("".join(lines))
    names = [f"P{i + 1}" for i in range(POSITIONS)]
    for position in names:
        link(folder, "bad" if position == failing else "good", f"{position}.csv")
    (folder / "run.txt").write_text(f"uncertainty 0.02\nrow {' '.join(names)}\n")


def outcome(check):
    done = check.finish()
    return done.returncode, done.stdout


def repoint():
    os.symlink("new" if os.readlink("latest") == "old" else "old", "next")
    os.rename("next", "latest")


def rename():
    for source, target in [("old", "aside"), ("new", "old"), ("aside", "new")]:
        os.rename(source, target)


def check_swaps(link, readings, delays):
    make_run("old", f"P{POSITIONS}", link, readings)
    make_run("new", "P1", link, readings)
    os.symlink("old", "latest")
    reports = [outcome(harness.Check(name)) for name in ["old", "new"]]
    assert all(code == 1 and "1599 passing, 1 failing" in text for code, text in reports)

    # With no delay the runs keep changing places, so the first is often back by the end.
    for folder, swap in [("latest", repoint), ("old", rename)]:
        for delay in delays:
            check = harness.Check(folder)
            if delay:
                time.sleep(delay)
                swap()
            while not delay and check.is_running():
                swap()
            code, text = outcome(check)
            assert (code, text) in reports + [(2, "")], (swap.__name__, code, text.split("\n")[2:3])

    os.remove("latest")
    shutil.rmtree("old")
    shutil.rmtree("new")


def hard_link(folder, target, name):
    os.link(folder / target, folder / name)


def symbolic_link(folder, target, name):
    os.symlink(target, folder / name)


check_swaps(hard_link, 20_000, [0.002, 0.005, 0.01, 0.015, 0.03])
for link in [hard_link, symbolic_link]:
    check_swaps(link, 201, [0.002, 0.005] + [None] * 15)
