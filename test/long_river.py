"""The large map that large.py and distant.py share, and a way to report on it."""

import os
import subprocess

FORKS = 10_000


def write_map():
    """Writes map.csv: one long river, with a tributary at every landmark but its mouth."""
    with open("map.csv", "w") as rows:
        print("river,from,to,metres", file=rows)
        for n in range(1, FORKS + 1):
            print(f"Main,m{n},m{n - 1},100\nBrook {n},b{n},m{n},100", file=rows)


def report(*options, today="2027-01-09", exit_code=0):
    """Returns what the built program, $PROGRAM, prints for the files map.csv and log."""
    run = subprocess.run(
        [os.environ["PROGRAM"], "report", "map.csv", "log", "--today", today, *options],
        stdout=subprocess.PIPE,
        text=True,
    )
    assert run.returncode == exit_code, run.returncode
    return run.stdout
