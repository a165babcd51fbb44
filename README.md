# riverbank

Reads volunteers' cleanup logs, places each walk on a branching river, and reports the bags collected on each stretch and the longest lengths of bank that are overdue or were never visited.

It replaces the reader in `python/cleanup_log.py`. Every run also calls that reader, in a sandbox, and goes on only if both find the same entries.

## Running it
Building needs Python 3.11 or later and a C compiler. Keep `riverbank.foreign` beside the program.

    stet build -o tmp/riverbank
    tmp/riverbank compare demo/walks.log
    tmp/riverbank report demo/river.csv demo/walks.log --today 2027-01-09 --top 3

`compare` only checks the two readers against each other. The report is:

```text
Cleanups up to 2027-01-09
Walks: 5
Bags: 30, with 1 unplaced
Bank covered: 4,600 m of 14,800 m

Bags per stretch (left and right are looking downstream)
river        from        to           length  left covered  right covered   bags
Alder        source      weir        2,500 m           0 m            0 m   0.00
Alder        weir        fork        1,400 m       1,400 m            0 m   6.00
Alder        fork        mill          800 m         800 m          800 m  13.20
Alder        mill        quay        1,200 m           0 m        1,200 m   7.80
Otter Brook  spring      otter-pool    900 m           0 m            0 m   0.00
Otter Brook  otter-pool  fork          600 m         400 m            0 m   2.00

Overdue after 90 days: 11,600 m, longest 3 of 5
 length  river        bank   from    to
3,900 m  Alder        left   source  fork
3,900 m  Alder        right  source  fork
1,500 m  Otter Brook  right  spring  fork

Never visited: 10,200 m, longest 3 of 5
 length  river        bank   from    to
3,900 m  Alder        right  source  fork
2,500 m  Alder        left   source  weir
1,500 m  Otter Brook  right  spring  fork

Needs attention
line 6  200 m and 1 bag unplaced: no landmark says which branch was taken at fork
```

The log doesn't say where each bag was filled, so a walk's bags are shared by distance, in hundredths of a bag. These shares are estimates from distance. A stretch's figure is their exact sum.

| Option | Meaning |
|-|-|
| `--today DATE` | Report as of this date, and not the machine's. |
| `--since DATE` | Leave out the walks before this date. |
| `--days N` | A bank is overdue after N days without a visit (90). |
| `--top N` | List the N longest lengths (10). |
| `--mouths N` | The map has N separate river systems (1). |
| `--walks` | Also list where each walk was placed. |
| `--sheet` | Also give lines for logging each overdue length. |

It exits with 0 if all is well, 1 if the report has lines that need attention, 2 for an option or a file that it can't use, or a missing `riverbank.foreign`, 3 if the readers disagree or the old one fails, and 4 if output was lost.

## A season's report
    tmp/riverbank report demo/river.csv demo/walks.log --today 2027-01-09 --since 2026-12-01 --top 3

`--since` leaves out the demo's walk in August, so the report begins:

```text
Cleanups from 2026-12-01 to 2027-01-09
Walks: 4
Bags: 24, with 1 unplaced
Bank covered: 3,200 m of 14,800 m
Left out: 1 walk and 6 bags

Bags per stretch (left and right are looking downstream)
river        from        to           length  left covered  right covered   bags
Alder        source      weir        2,500 m           0 m            0 m   0.00
Alder        weir        fork        1,400 m           0 m            0 m   0.00
Alder        fork        mill          800 m         800 m          800 m  13.20
Alder        mill        quay        1,200 m           0 m        1,200 m   7.80
Otter Brook  spring      otter-pool    900 m           0 m            0 m   0.00
Otter Brook  otter-pool  fork          600 m         400 m            0 m   2.00
```

A walk on the date itself is in, and the date can't be after the report's. A walk that's left out adds no bags and no cover, isn't listed by `--walks`, and doesn't need attention. An unreadable line still does, whatever its date, and so does a walk dated after the report.

A walk that's left out is still a visit, so "Overdue", "Never visited" and the sheet are the same as without `--since`. To see the mistakes in earlier walks that might affect those, run the report without it.

## The log
    DATE START up|down DISTANCE L|R BAGS [via LANDMARK...] [# note]

START is a landmark, or a distance `above` or `below` one:

    2027-01-04 400m above fork down 600m L 3 via otter-pool

A distance is written as `300m` or `1.2km`. L and R are the walker's own left and right: the side of the river they were on, facing the way they walked. `via` names landmarks that they passed or were heading for, and is what chooses a branch at a fork. `u`, `d`, `left` and `right` work too, and case doesn't matter.

A start is measured along the river, past other landmarks if need be, and the way measured gets no cover and no bags. Measuring up from a fork needs `via`, as walking does, so someone who walks down a branch may name a landmark behind them, as here. If the start can't be found, none of the walk is placed.

A walk that's cut short counts as far as it was followed, and its line needs attention. So beware that `400km` written for `400m` marks the bank as visited, as far as the end of the map or an unsettled fork, until the line is mended.

Write the log by hand, or have the Python module store a walk:

    python3 python/cleanup_log.py tmp/walks.log 2027-01-03 mill up 1.2km L 4 via otter-pool

## From a report to a logged visit
`--sheet` adds a section after "Never visited". For each row under "Overdue", it has the line for walking that length down, and the line for walking it up.

    cp demo/walks.log tmp/walks.log
    tmp/riverbank report demo/river.csv tmp/walks.log --today 2027-01-09 --sheet

The last of the five overdue rows, and its lines, are:

```text
1,100 m  Otter Brook  left   spring  400 m above fork
```
```text
# Otter Brook, left bank
DATE spring down 1100m L BAGS
DATE 400m above fork up 1100m R BAGS via spring
```

Whoever clears it takes the line for the way that they went, and fills in the date and the bags. L and R are already swapped for going up.

    python3 python/cleanup_log.py tmp/walks.log 2027-01-09 400m above fork up 1100m R 3 via spring

The next report no longer lists that length. A length of a million kilometres or more is too long for the log, and gets only its note.

## The map
A CSV file such as `demo/river.csv`, with the columns `river,from,to,metres` and a row for each stretch, in any order. Water flows from the landmark `from` to the landmark `to`. A landmark's name is one word, with no `#` and no control character. A fork is a landmark that several stretches flow to. A river that splits going down is refused, so map just one channel around an island.

A map has exactly one mouth: a landmark that stretches flow to and none flows from. If yours has separate river systems, give their number with `--mouths`. A map with any other number is refused, and the message names every mouth. That catches a misspelt landmark, which cuts off the river above it. But a slip that spells another real landmark can still go unnoticed.

Other columns are ignored. No cell may have a line break, not even a heading or a cell of those columns, because two stray quotes, such as ditto marks, make one cell of all the rows between them. This refuses a spreadsheet's wrapped notes too, so put each note on one line.

## What's proved, and what's tested
Proved, for every network and every entry, whenever the program gets as far as an answer:
- **Opposite walks match.** The left going up is always the right going down, and the other way round. When a walk up to any point and the walk back from it are both placed, they cover the same parts of the same stretches. A walk up that ends between landmarks covers the same as the walk back to its start from the upper one, less the part that it didn't reach.
- **It doesn't matter which landmark a start is measured from.** A placed walk's start is exactly its distance along the river from its landmark. Two walks that go the same way between the same two points, on the same hand, are placed alike.
- **A walk is followed from its own start, without a break.** Going up, it's only cut short where the map ends or no branch has evidence, and going down, only at a mouth. If any of its distance isn't placed, it's given a reason. None of it is placed if it's dated after the report, has a start that can't be found, or names a landmark that's unknown or off its way. That the reason is the right one is only tested.
- **No branch without evidence.** Measuring or walking only goes up from a fork if the entry's `via` names a landmark up that branch, and none up any other.
- **Either line of a pair on the sheet covers exactly its length.** Filled in with a date that isn't after the report's, it's placed in full, on every metre of that length of bank and no other. Only a length that's too long for the log has no lines. Their text, that it reads back the same, that they have no needless `via`, and which rows get them are only tested.
- **The map has the stated number of mouths.** A report is only made from a network with as many as `--mouths` says. The refusal's message, and that the other refusals come first, are only tested.
- **A map only loads if no cell has a line break, and no landmark's name has a control character.** That each of its rows then becomes a stretch is only tested, as are a refusal's message and line, and that other names are accepted.
- **Every bag counts once.** The stretches' bags, the unplaced ones and those that are left out add up to those on the log's readable lines. A stretch gets just the shares of the period's walks on it, and each share, placed or not, is less than a hundredth of a bag from its part of the distance, whichever way it was walked. Which share gets an odd hundredth, and that the printed figures add up too, are only tested.
- **A walk is left out just if it's dated before `--since`.** No report is made with a `--since` after its own date, so a walk dated after the report is never left out. The refusal's message, and which walks `--walks` lists, are only tested.
- **Overlaps count once.** The distance covered on a stretch's bank is the number of its metres that any of the period's walks was placed on. Adding those up for the summary is only tested.
- **Overdue bank is never hidden, and visited bank is never called overdue.** A metre of any stretch is in the overdue lengths just if no walk was placed there in the last `--days` days, counting a visit exactly that long ago. It's in the never-visited lengths just if none was at all. Both count the walks that `--since` leaves out.
- **Lengths are whole, and in order.** No two in a list overlap or touch on the same river's bank, and a river runs on for as long as it keeps its name. The longest come first, and equal ones go by river, then left bank first, then lowest first. The order of the rivers themselves is only tested.
- **The readers are compared in full.** A report is made from just the lines that the new reader found, and only after the old one, given the same text, found the same entries on the same lines. That a log they agree on does get a report is only tested.
- **A report's exit code 0 means that everything counted.** A report is marked complete just if every line was read and every walk that isn't left out was placed in full. Unless it's asked for `--help`, `report` only exits with 0 after printing such a report. That isn't so of `compare`, whose 0 only says that the readers agree, even on lines that neither can read. Refusing a bad command line, and the other exit codes, are only tested.

But for the one about loading a map, the proofs start from the entries and the network that were read, and stop at the numbers and lists that the report is written from. They take the lookup of a landmark's name, and whether two river names are the same, as given. They don't rule out a panic: indexes and sums are checked at run time.

Only tested:
- both readers, and the Python module's storing, also on a full disk
- the rest of reading the map, also on generated rows and with stray quotes, and looking up its names
- the options and their defaults, and finding today's date in the machine's time zone
- the report's text, including cutting each list to `--top` rows and naming where a length begins and ends

The whole printed report and its exit code are also compared with a slow model that steps a metre at a time, on small generated rivers and logs. A map of 20,000 stretches with 200,000 walks takes a few seconds, however far off their `via` landmarks are. Measuring a start takes as long as walking that far would, so 20,000 starts that are each measured up through 4,000 forks take about 20 seconds.
