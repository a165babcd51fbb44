#!/usr/bin/env python3
"""Runs the built program, $PROGRAM, on 20,000 stretches and 200,000 walks."""

import random

from long_river import FORKS, report, write_map

WALKS = 200_000
rng = random.Random(1)

write_map()

# The first walk goes up the whole right bank. The rest stay on the main river's left, below m9000.
bags, longest = 7, {}
with open("log", "w") as log:
    print(f"2027-01-01 m0 up 1000km L 7 via m{FORKS}", file=log)
    print("2027-01-01 m9000 down 900km L 0", file=log)
    for _ in range(WALKS - 2):
        start, count, metres = rng.randrange(8_000), rng.randrange(9), rng.randint(1, 900)
        bags += count
        longest[start] = max(metres, longest.get(start, 0))
        print(f"2027-01-02 m{start} up {metres}m R {count} via m{start + 10}", file=log)

whole = report("--top", "1")
assert f"Bags: {bags:,}, with 0 unplaced\n" in whole, whole[:200]
assert "Bank covered: 1,900,000 m of 4,000,000 m\n" in whole, whole[:200]
assert whole.endswith("100,000 m  Main   left  m10000  m9000\n"), whole[-200:]

# A period that leaves out the two long walks loses their bags and cover, but not their visits.
walked = {100 * start + step for start, metres in longest.items() for step in range(metres)}
season = report("--top", "1", "--since", "2027-01-02")
assert f"Walks: {WALKS - 2:,}\nBags: {bags - 7:,}, with 0 unplaced\n" in season, season[:200]
assert f"Bank covered: {len(walked):,} m of 4,000,000 m\n" in season, season[:200]
assert "Left out: 2 walks and 7 bags\n" in season, season[:200]
assert season.split("\n\n")[2:] == whole.split("\n\n")[2:], season[-400:]

# A period that ends the day before the short walks leaves them all out, and lists every one.
past = report("--top", "1", "--since", "2027-01-01", today="2027-01-01", exit_code=1)
assert "Walks: 2\nBags: 7, with 0 unplaced\n" in past, past[:200]
assert f"Left out: {WALKS - 2:,} walks and {bags - 7:,} bags\n" in past, past[:200]
assert past.count("  left out, with ") == WALKS - 2

# Short walks from measured starts chop the banks up. Then either line of each pair on the sheet
# has to fill its gap, so that nothing is left overdue.
WHOLE_SHEET = ["--sheet", "--top", "1000000"]
with open("log", "w") as log:
    for _ in range(WALKS):
        n = rng.randrange(10, FORKS - 10)
        start = f"{rng.randint(1, 500)}m {rng.choice(['above', 'below'])} m{n}"
        print(f"2027-01-02 {start} up {rng.randint(1, 9)}m {rng.choice('LR')} 1 via m{n + 9}", file=log)

lines = [line for line in report(*WHOLE_SHEET).splitlines() if line.startswith("DATE ")]
assert len(lines) > WALKS, len(lines)
with open("log", "a") as log:
    for pair in zip(lines[::2], lines[1::2]):
        print(rng.choice(pair).replace("DATE", "2027-01-09").replace("BAGS", "0"), file=log)
assert report(*WHOLE_SHEET).endswith("Overdue after 90 days: none\n\nNever visited: none\n")
