#!/usr/bin/env python3
"""Checks that the built program, $PROGRAM, is about as quick wherever a walk's landmarks are."""

import os
import resource
import subprocess

FORKS = 10_000
STARTS = range(4_000, 6_000)

# One long river, with a tributary at every landmark but its mouth.
with open("map.csv", "w") as rows:
    print("river,from,to,metres", file=rows)
    for n in range(1, FORKS + 1):
        print(f"Main,m{n},m{n - 1},100\nBrook {n},b{n},m{n},100", file=rows)


def report(walks):
    """Returns the report on these walks, and the processor time that it took."""
    with open("log", "w") as log:
        log.writelines(f"2027-01-02 {walk}\n" for walk in walks)
    before = resource.getrusage(resource.RUSAGE_CHILDREN)
    run = subprocess.run(
        [os.environ["PROGRAM"], "report", "map.csv", "log", "--today", "2027-01-09"],
        check=True,
        stdout=subprocess.PIPE,
    )
    after = resource.getrusage(resource.RUSAGE_CHILDREN)
    return run.stdout, after.ru_utime + after.ru_stime - before.ru_utime - before.ru_stime


def check(name, plain_walks, same_walks):
    """The two logs give the same walks by different landmarks."""
    expected, plain_seconds = report(plain_walks)
    found, seconds = report(same_walks)
    assert found == expected, name
    assert seconds < 10 * plain_seconds, f"{name}: {seconds:.1f} s against {plain_seconds:.1f} s"


check(
    "heading for the source",
    [f"m{n} up 900m R 1 via m{n + 9}" for n in STARTS] * 10,
    [f"m{n} up 900m R 1 via m{FORKS}" for n in STARTS] * 10,
)
