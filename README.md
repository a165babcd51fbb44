# riverbank

Volunteers who pick litter along a river write each walk in a log, as a starting landmark, a distance and a bank. `riverbank` reads that log, and places each walk on a map of the river and its branches. It reports the bags collected on each stretch, and the longest lengths of bank that are overdue for a visit or have never had one.

It replaces the older reader in `python/cleanup_log.py`. Every run also calls that reader, in a sandbox, and goes on only if both find the same entries.

## A first report
A report needs a map and a log. The map has a row for each stretch of river, and water flows from the landmark `from` to the landmark `to`. In `demo/river.csv`, Otter Brook joins the Alder at `fork`:

```text
river,from,to,metres
Alder,source,weir,2500
Alder,weir,fork,1400
Alder,fork,mill,800
Alder,mill,quay,1200
Otter Brook,spring,otter-pool,900
Otter Brook,otter-pool,fork,600
```

The log has a line for each walk. The first walk in `demo/walks.log` started at the weir, went 1.4 km downstream on the walker's left, and filled 6 bags:

```text
# date     start  way  distance  bank  bags
2026-08-15 weir   down 1.4km     L     6
2026-12-05 quay   up   2km       L     9
2026-12-12 fork   down 2km       R     4   # the same bank, from the other end
2027-01-03 mill   up   1.2km     R     6   via otter-pool
2027-01-04 mill   up   1km       L     5   # which branch?
```

Build the program, and run it on those two files. Building needs Stet, Python 3.11 or later and a C compiler. If you move the program, keep `riverbank.foreign` beside it.

    stet build -o tmp/riverbank
    tmp/riverbank report demo/river.csv demo/walks.log --today 2027-01-09 --top 3

```text
Cleanups up to 2027-01-09
Walks: 5
Bags: 30, with 1 unplaced
Bank covered: 4,600 m of 14,800 m

Bags per stretch (left and right are looking downstream)
river        from        to           length  left covered  right covered   bags
Alder        source      weir        2,500 m           0 m            0 m   0.00
Alder        weir        fork        1,400 m       1,400 m            0 m   6.00
Alder        fork        mill          800 m         800 m          800 m  13.20
Alder        mill        quay        1,200 m           0 m        1,200 m   7.80
Otter Brook  spring      otter-pool    900 m           0 m            0 m   0.00
Otter Brook  otter-pool  fork          600 m         400 m            0 m   2.00

Overdue after 90 days: 11,600 m, longest 3 of 5
 length  river        bank   from    to
3,900 m  Alder        left   source  fork
3,900 m  Alder        right  source  fork
1,500 m  Otter Brook  right  spring  fork

Never visited: 10,200 m, longest 3 of 5
 length  river        bank   from    to
3,900 m  Alder        right  source  fork
2,500 m  Alder        left   source  weir
1,500 m  Otter Brook  right  spring  fork

Needs attention
line 6  200 m and 1 bag unplaced: no landmark says which branch was taken at fork
```

The last walk needs attention because it went up past `fork` and doesn't say which branch it took. The program never guesses, so it exits with 1 until that line has a `via`.

The log doesn't say where each bag was filled, so a walk's bags are shared by distance, in hundredths of a bag. These shares are estimates, and a stretch's figure is their exact sum. A length of overdue bank runs on past landmarks and forks, for as long as the river keeps its name.

| Option | Meaning |
|-|-|
| `--today DATE` | Report as of this date, and not the machine's. |
| `--since DATE` | Leave out the walks before this date, and those after the report's. |
| `--days N` | A bank is overdue after N days without a visit (90). |
| `--top N` | List the N longest lengths (10). |
| `--mouths N` | The map has N separate river systems (1). |
| `--walks` | Also list where each walk was placed. |
| `--sheet` | Also give lines for logging each overdue length. |

| Exit code | Meaning |
|-|-|
| 0 | All is well. |
| 1 | The report has lines that need attention. |
| 2 | An option or a file can't be used, or `riverbank.foreign` is missing. |
| 3 | The old reader failed, or the two readers disagree on the lines that are listed. There's no report. |
| 4 | Output was lost. |

To check the two readers against each other without a report, run `compare`. It exits with 0 if they agree, even on lines that neither can read.

    tmp/riverbank compare demo/walks.log

## Writing the log
    DATE START up|down DISTANCE L|R BAGS [via LANDMARK...] [# note]

A distance is written as `300m` or `1.2km`. L and R are the side of the river that the walker was on, facing the way they walked. `via` names landmarks that they passed or were heading for, and is what chooses a branch at a fork. `u`, `d`, `left` and `right` work too, and case doesn't matter.

START is a landmark, or a distance `above` or `below` one:

    2027-01-04 400m above fork down 600m L 3 via otter-pool

A start is measured along the river, past other landmarks if need be, and the way measured gets no cover and no bags. Measuring up from a fork needs `via`, as walking does, so someone who walks down a branch may name a landmark behind them, as here.

A line needs attention in these cases:
- It can't be read. Its bags aren't in any total.
- It's dated after the report, its start can't be found, or it names a landmark that's unknown or off its way. None of the walk is placed, and its bags are unplaced.
- The walk is cut short by the end of the map, or by a fork that `via` doesn't settle. It counts as far as it was followed, and the rest is unplaced, with its share of the bags.

Write the log by hand, or have the Python module store a walk:

    python3 python/cleanup_log.py tmp/walks.log 2027-01-03 mill up 1.2km L 4 via otter-pool

## Writing the map
The map is a CSV file with the columns `river,from,to,metres`. Its rows can come in any order, and other columns are ignored. A landmark's name is one word, with no `#` and no control character. A fork is a landmark that several stretches flow to, and at most one of those may have the name of the river below.

A map has exactly one mouth, which is a landmark that stretches flow to and none flows from. If yours has separate river systems, give their number with `--mouths`. A map with any other number is refused, and the message names every mouth. That catches a misspelt landmark, which cuts off the river above it.

No cell may have a line break, not even a heading or a note, because two stray quotes, such as ditto marks, make one cell of all the rows between them. So put each note on one line.

Write a length as `1200`, since a comma makes two cells of it. A map that seems to have such a comma is refused. If it hasn't one, put `metres` last.

## Names
Two names of a river or a landmark, in the map or the log, are the same if they differ only in:
- case, or whether an accented letter was typed as one character or two
- characters that can't be seen, such as a soft hyphen or U+200E (Unicode's default ignorable characters)
- white space at either end, or the kind or amount of it between words, such as a no-break space
- which of `I`, `İ`, `ı` and `i` they have, since those are all one letter

So `Kızılırmak` is `KIZILIRMAK`. Other accents matter, so `kopru` isn't `köprü`.

## A season's report
    tmp/riverbank report demo/river.csv demo/walks.log --today 2027-01-09 --since 2026-12-01 --top 3

`--since` leaves out the demo's walk in August, so the report begins:

```text
Cleanups from 2026-12-01 to 2027-01-09
Walks: 4
Bags: 24, with 1 unplaced
Bank covered: 3,200 m of 14,800 m
Left out: 1 walk and 6 bags
```

The period runs from `--since` to the report's date, and can't start after it ends. A walk on either date is in, and any earlier or later one is left out. A walk that's left out adds no bags and no cover, and isn't listed by `--walks`. An unreadable line needs attention whatever its date. So does a walk dated after the report, since its year may be mistyped, and it isn't a visit.

An earlier walk is still a visit, as far as it can be placed, so "Overdue", "Never visited" and the sheet are the same as without `--since`. A walk that's left out therefore needs attention if it isn't placed in full, unless it's more than `--days` days old. All its bags stay left out.

## From a report to a logged visit
`--sheet` adds a section after "Never visited". For each row under "Overdue", it has the line for walking that length down, and the line for walking it up.

    cp demo/walks.log tmp/walks.log
    tmp/riverbank report demo/river.csv tmp/walks.log --today 2027-01-09 --sheet

The last overdue length is the left bank of Otter Brook, from `spring` to 400 m above `fork`. Its lines are:

```text
# Otter Brook, left bank
DATE spring down 1100m L BAGS
DATE 400m above fork up 1100m R BAGS via spring
```

Whoever clears it takes the line for the way that they went, and fills in the date and the bags. L and R are already swapped for going up.

    python3 python/cleanup_log.py tmp/walks.log 2027-01-09 400m above fork up 1100m R 3 via spring

The next report no longer lists that length.

## Limits
Some mistakes can pass with no warning:
- A file that's cut short can pass as whole. A map that has lost its last rows may have lost a fork, and a log that's cut inside `L 12` gives 1 bag.
- A slip in the map that spells another real landmark can go unnoticed.
- So can a thousands comma in a length of 100 km or more, if its row also leaves off a last column.
- With `--since`, a mistake in a left-out walk that's more than `--days` days old can still affect "Never visited". To see those mistakes, run the report without `--since`.

Some figures can mislead:
- Overdue bank goes by where walks were placed, so a mistyped line can hide it, or leave cleared bank overdue. `400km` written for `400m` needs attention, but until it's mended, it marks the bank as visited as far as the end of the map or an unsettled fork.
- Odd hundredths can add up on the lower stretches when a walk is repeated. After 100 one-bag walks over 40 equal stretches, the lower half have 3.00 bags each and the upper half 2.00, and not 2.50. The total is still right.

Some things can't be written:
- A river that splits going down is refused, so map just one channel around an island.
- `kır` and `kir` are the same name, so they can't be two landmarks on one map.
- A distance or a stretch is from 1 to 999,999,999 metres, and a count of bags has at most nine digits. So an overdue length of a million kilometres or more gets only its note on the sheet.

A map of 20,000 stretches with 200,000 walks takes a few seconds, however far off their `via` landmarks are. Time and memory grow with the stretches that each walk crosses, and at 50 each, that report needs 1.5 GB. Measuring a start takes as long as walking that far would, so 20,000 starts that are each measured up through 4,000 forks take about 20 seconds.

## What's proved, and what's only tested
These rules are proved for every map and log:
- **The same bank lands in the same place.** If two walks along one bank between the same two points are placed in full, they cover the same metres, whichever way they went and wherever their starts were measured from.
- **A walk is followed from its start, without a break,** until its distance, the map or its evidence runs out. One that contradicts the map or the calendar isn't placed at all.
- **No branch is taken without evidence.** Going up from a fork needs a `via` up that branch, and none up any other.
- **Every bag on a readable line counts once,** on a stretch, as unplaced or as left out. Each share of a walk is less than a hundredth of a bag from its part of the distance.
- **Overlapping walks count once** toward the distance covered.
- **A season counts just the walks between its two dates.**
- **Bank is overdue just if no walk was placed on it in the last `--days` days,** and is never visited just if none ever was. No length is cut in two, and the longest come first.
- **Either line of a pair on the sheet covers exactly its length of bank,** unless it's dated after the report. That its printed text reads back the same is only tested.
- **A report is only made if both readers agree on the log,** and the map has the stated number of mouths, no line break in a cell and no control character in a landmark's name.
- **A report that exits with 0 has read every line, and placed every walk in full,** apart from left-out walks that are more than `--days` days old.

Apart from the checks on the two files, the proofs start from the stretches and entries that were read, and stop at the numbers and lists that the report is written from. They don't show that the program always gets as far as a report. Indexes and sums are checked as it runs, and a failed check would stop it.

The rest is only tested:
- Tests check that the log, the map, the options and today's date are read correctly, and that the Python module stores a walk, also on a full disk.
- They check how names are matched and found, that a good map is accepted, and that a bad one is refused with the right message, as for a thousands comma.
- They check the reason that's given for an unplaced walk, which share gets an odd hundredth, and the order of the rivers.
- They check the printed report, with its totals and its choice of rows. Whole reports and their exit codes are also compared with a slow model that steps a metre at a time, on small generated rivers and logs.

## Working on it
`stet prove` proves the claims, and `stet test --scripts` runs the tests. A module's tests are beside it, and most of the whole command's are in `src/end_to_end/`. NOTES.md has the finer rules.
