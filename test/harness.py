"""What the Python scripts here share: running the built program, and making a large chamber."""
import os
import pathlib
import subprocess
import tempfile
import threading
import time

TIME_LIMIT = 60  # seconds


class Check:
    """The program, started on order.txt and a run's folder. Its output goes to files, so that it
    never waits for a script that's busy with something else."""

    def __init__(self, folder, *options):
        self.outputs = [tempfile.TemporaryFile("w+", dir=".") for _ in range(2)]
        self.process = subprocess.Popen([os.environ["PROGRAM"], "order.txt", folder, *options],
                                        stdout=self.outputs[0], stderr=self.outputs[1])
        self.timer = threading.Timer(TIME_LIMIT, self.process.kill)
        self.timer.start()

    def is_running(self):
        return self.process.poll() is None

    def finish(self):
        code = self.process.wait()
        self.timer.cancel()
        texts = []
        for output in self.outputs:
            with output:
                output.seek(0)
                texts.append(output.read())
        return subprocess.CompletedProcess(self.process.args, code, *texts)


def check(folder, *options):
    """Runs a check that has to give no warning and no error."""
    done = Check(folder, *options).finish()
    assert done.stderr == "", done.stderr
    return done


def timed_check(title, folder, *options):
    start = time.monotonic()
    done = check(folder, *options)
    print(f"{title} took {time.monotonic() - start:.3f} s")
    return done


def make_chamber(name, spectra, positions, settings, side=40):
    """Makes a run whose positions are P0, P1 and so on. The first ones have `spectra`, and the rest
    are links to those in turn, so that a large run takes little room."""
    folder = pathlib.Path(name)
    folder.mkdir()
    names = [f"P{i}" for i in range(positions)]
    for i, position in enumerate(names):
        if i < len(spectra):
            (folder / f"{position}.csv").write_text(spectra[i])
        else:
            os.link(folder / f"P{i % len(spectra)}.csv", folder / f"{position}.csv")
    rows = [f"row {' '.join(names[at:at + side])}\n" for at in range(0, positions, side)]
    (folder / "run.txt").write_text(settings + "".join(rows))
