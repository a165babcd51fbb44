#!/usr/bin/env python3
"""Checks that the built program, $PROGRAM, is about as quick wherever a walk's landmarks are."""

import resource

from long_river import FORKS, report, write_map

STARTS = list(range(7_000, 9_000)) * 10

write_map()


def timed_report(walks):
    """Returns the report on these walks, and the processor time that it took."""
    with open("log", "w") as log:
        log.writelines(f"2027-01-02 {walk}\n" for walk in walks)
    before = resource.getrusage(resource.RUSAGE_CHILDREN)
    printed = report()
    after = resource.getrusage(resource.RUSAGE_CHILDREN)
    return printed, after.ru_utime + after.ru_stime - before.ru_utime - before.ru_stime


def walks(above="m{end}", below="m{start}", along="m1500"):
    """The same walks, whichever landmarks they name."""
    for start in STARTS:
        yield f"m{start} up 900m R 1 via " + above.format(end=start + 9)
        yield f"m{start} down 900m R 1 via " + below.format(start=start)
    yield f"m0 up 150km L 1 via {along}"


expected, usual_seconds = timed_report(walks())
too_slow = []
for name, same_walks in {
    "heading for the source": walks(above=f"m{FORKS}"),
    "heading for a far tributary": walks(above=f"b{FORKS}"),
    "heading for the mouth": walks(below="m3 m2 m1 m0"),
    "naming every landmark passed": walks(along=" ".join(f"m{n}" for n in range(1, 1501))),
}.items():
    found, seconds = timed_report(same_walks)
    assert found == expected, name
    if seconds > 10 * usual_seconds:
        too_slow.append(f"{name}: {seconds:.1f} s against {usual_seconds:.1f} s")
assert not too_slow, too_slow
