# riverbank

Reads volunteers' cleanup logs, places each walk on a branching river, and reports the bags collected on each stretch and the longest lengths of bank that are overdue or were never visited.

It replaces the reader in `python/cleanup_log.py`. Every run also calls that reader, in a sandbox, and goes on only if both find the same entries.

## Running it
Building needs Python 3.11 or later and a C compiler. Keep `riverbank.foreign` beside the program.

    stet build -o tmp/riverbank
    tmp/riverbank compare demo/walks.log
    tmp/riverbank report demo/river.csv demo/walks.log --today 2027-01-09 --top 3

`compare` only checks the two readers against each other. The report is:

```text
Cleanups up to 2027-01-09
Walks: 5
Bags: 30, with 1 unplaced
Bank covered: 4,600 m of 14,800 m

Bags per stretch (left and right are looking downstream)
river        from        to           length  left covered  right covered  bags
Alder        source      weir        2,500 m           0 m            0 m     0
Alder        weir        fork        1,400 m       1,400 m            0 m     6
Alder        fork        mill          800 m         800 m          800 m    14
Alder        mill        quay        1,200 m           0 m        1,200 m     7
Otter Brook  spring      otter-pool    900 m           0 m            0 m     0
Otter Brook  otter-pool  fork          600 m         400 m            0 m     2

Overdue after 90 days: 11,600 m, longest 3 of 5
 length  river        bank   from    to
3,900 m  Alder        left   source  fork
3,900 m  Alder        right  source  fork
1,500 m  Otter Brook  right  spring  fork

Never visited: 10,200 m, longest 3 of 5
 length  river        bank   from    to
3,900 m  Alder        right  source  fork
2,500 m  Alder        left   source  weir
1,500 m  Otter Brook  right  spring  fork

Needs attention
line 6  200 m and 1 bag unplaced: no landmark says which branch was taken at fork
```

| Option | Meaning |
|-|-|
| `--today DATE` | Report as of this date, and not the machine's. |
| `--days N` | A bank is overdue after N days without a visit (90). |
| `--top N` | List the N longest lengths (10). |
| `--walks` | Also list where each walk was placed. |

It exits with 0 if all is well, 1 if the report has lines that need attention, 2 for an option or a file that it can't use, 3 if the readers disagree or the old one fails, and 4 if output was lost.

## The log
    DATE START up|down DISTANCE L|R BAGS [via LANDMARK...] [# note]

A distance is written as `300m` or `1.2km`. L and R are the walker's own left and right: the side of the river they were on, facing the way they walked. `via` names landmarks that they passed or were heading for, and is what chooses a branch at a fork. `u`, `d`, `left` and `right` work too, and case doesn't matter.

Write the log by hand, or have the Python module store a walk:

    python3 python/cleanup_log.py tmp/walks.log 2027-01-03 mill up 1.2km L 4 via otter-pool

## The map
A CSV file such as `demo/river.csv`, with the columns `river,from,to,metres` and a row for each stretch, in any order. Water flows from the landmark `from` to the landmark `to`. A landmark's name is one word, and a fork is a landmark that several stretches flow to.

## What's proved, and what's tested
Proved, for every network and every entry:
- **Opposite walks match.** The left going up is always the right going down, and the other way round. When a walk up to a landmark and the walk back from it are both placed, they cover the same parts of the same stretches.
- **No branch without evidence.** An upstream walk is only put on a branch of a fork if its entry names a landmark up that branch, and none up any other. If any of a walk's distance isn't placed, it's given a reason.
- **Every bag counts once.** The stretches' bags and the unplaced ones add up to those on the log's readable lines.
- **Overlaps count once.** Given the visits to a bank, the distance covered counts each visited metre once, and the gaps are exactly the unvisited metres, never cut in two, and sorted longest first. Picking out a bank's visits, and the recent ones, is only tested.
- **The readers are compared in full.** No report is printed unless the comparison found no difference, and it finds one whenever an entry or its line number differs.

Only tested: both readers, the Python module's storing, reading the map and looking up its names, the wording of the report, and that a walk with enough evidence is followed to its end. Placing, sharing bags by distance and finding gaps are also compared with a slow model, on generated rivers. A map of 20,000 stretches with 200,000 walks takes about 3 seconds.
