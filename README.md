# riverbank

Reads volunteers' cleanup logs, places each walk on a branching river, and reports the bags collected on each stretch and the longest lengths of bank that are overdue or were never visited.

It replaces the reader in `python/cleanup_log.py`. Every run also calls that reader, in a sandbox, and goes on only if both find the same entries.

## Running it
Building needs Python 3.11 or later and a C compiler. Keep `riverbank.foreign` beside the program.

    stet build -o tmp/riverbank
    tmp/riverbank compare demo/walks.log
    tmp/riverbank report demo/river.csv demo/walks.log --today 2027-01-09 --top 3

`compare` only checks the two readers against each other. The report is:

```text
Cleanups up to 2027-01-09
Walks: 5
Bags: 30, with 1 unplaced
Bank covered: 4,600 m of 14,800 m

Bags per stretch (left and right are looking downstream)
river        from        to           length  left covered  right covered   bags
Alder        source      weir        2,500 m           0 m            0 m   0.00
Alder        weir        fork        1,400 m       1,400 m            0 m   6.00
Alder        fork        mill          800 m         800 m          800 m  13.20
Alder        mill        quay        1,200 m           0 m        1,200 m   7.80
Otter Brook  spring      otter-pool    900 m           0 m            0 m   0.00
Otter Brook  otter-pool  fork          600 m         400 m            0 m   2.00

Overdue after 90 days: 11,600 m, longest 3 of 5
 length  river        bank   from    to
3,900 m  Alder        left   source  fork
3,900 m  Alder        right  source  fork
1,500 m  Otter Brook  right  spring  fork

Never visited: 10,200 m, longest 3 of 5
 length  river        bank   from    to
3,900 m  Alder        right  source  fork
2,500 m  Alder        left   source  weir
1,500 m  Otter Brook  right  spring  fork

Needs attention
line 6  200 m and 1 bag unplaced: no landmark says which branch was taken at fork
```

The log doesn't say where each bag was filled, so a walk's bags are shared by distance, in hundredths of a bag. These shares are estimates from distance. A stretch's figure is their exact sum.

| Option | Meaning |
|-|-|
| `--today DATE` | Report as of this date, and not the machine's. |
| `--since DATE` | Leave out the walks before this date, and those after the report's. |
| `--days N` | A bank is overdue after N days without a visit (90). |
| `--top N` | List the N longest lengths (10). |
| `--mouths N` | The map has N separate river systems (1). |
| `--walks` | Also list where each walk was placed. |
| `--sheet` | Also give lines for logging each overdue length. |

It exits with 0 if all is well, 1 if the report has lines that need attention, 2 for an option or a file that it can't use, or a missing `riverbank.foreign`, 3 if the readers disagree or the old one fails, and 4 if output was lost.

## A season's report
    tmp/riverbank report demo/river.csv demo/walks.log --today 2027-01-09 --since 2026-12-01 --top 3

`--since` leaves out the demo's walk in August, so the report begins:

```text
Cleanups from 2026-12-01 to 2027-01-09
Walks: 4
Bags: 24, with 1 unplaced
Bank covered: 3,200 m of 14,800 m
Left out: 1 walk and 6 bags

Bags per stretch (left and right are looking downstream)
river        from        to           length  left covered  right covered   bags
Alder        source      weir        2,500 m           0 m            0 m   0.00
Alder        weir        fork        1,400 m           0 m            0 m   0.00
Alder        fork        mill          800 m         800 m          800 m  13.20
Alder        mill        quay        1,200 m           0 m        1,200 m   7.80
Otter Brook  spring      otter-pool    900 m           0 m            0 m   0.00
Otter Brook  otter-pool  fork          600 m         400 m            0 m   2.00
```

The period runs from `--since` to the report's date, and can't start after it ends. A walk on either date is in, and any earlier or later one is left out. So `--since 2026-06-01 --today 2026-08-31` counts just that summer's walks. A walk that's left out adds no bags and no cover, and isn't listed by `--walks`. An unreadable line needs attention whatever its date. So does a walk dated after the report, since its year may be mistyped, and it isn't a visit.

An earlier walk is still a visit, so "Overdue", "Never visited" and the sheet are the same as without `--since`. A walk that's left out therefore needs attention if it isn't placed in full, unless it's more than `--days` days old. All its bags stay left out:

    line 1  left out, with 394,100 m unplaced: the map ends at quay

An older mistake can still affect "Never visited", with no warning. To see those, run the report without `--since`.

## The log
    DATE START up|down DISTANCE L|R BAGS [via LANDMARK...] [# note]

START is a landmark, or a distance `above` or `below` one:

    2027-01-04 400m above fork down 600m L 3 via otter-pool

A distance is written as `300m` or `1.2km`. L and R are the walker's own left and right: the side of the river they were on, facing the way they walked. `via` names landmarks that they passed or were heading for, and is what chooses a branch at a fork. `u`, `d`, `left` and `right` work too, and case doesn't matter.

A start is measured along the river, past other landmarks if need be, and the way measured gets no cover and no bags. Measuring up from a fork needs `via`, as walking does, so someone who walks down a branch may name a landmark behind them, as here. If the start can't be found, none of the walk is placed.

A walk that's cut short counts as far as it was followed, and its line needs attention. So beware that `400km` written for `400m` marks the bank as visited, as far as the end of the map or an unsettled fork, until the line is mended.

Write the log by hand, or have the Python module store a walk:

    python3 python/cleanup_log.py tmp/walks.log 2027-01-03 mill up 1.2km L 4 via otter-pool

## From a report to a logged visit
`--sheet` adds a section after "Never visited". For each row under "Overdue", it has the line for walking that length down, and the line for walking it up.

    cp demo/walks.log tmp/walks.log
    tmp/riverbank report demo/river.csv tmp/walks.log --today 2027-01-09 --sheet

The last of the five overdue rows, and its lines, are:

```text
1,100 m  Otter Brook  left   spring  400 m above fork
```
```text
# Otter Brook, left bank
DATE spring down 1100m L BAGS
DATE 400m above fork up 1100m R BAGS via spring
```

Whoever clears it takes the line for the way that they went, and fills in the date and the bags. L and R are already swapped for going up.

    python3 python/cleanup_log.py tmp/walks.log 2027-01-09 400m above fork up 1100m R 3 via spring

The next report no longer lists that length. A length of a million kilometres or more is too long for the log, and gets only its note.

## The map
A CSV file such as `demo/river.csv`, with the columns `river,from,to,metres` and a row for each stretch, in any order. Water flows from the landmark `from` to the landmark `to`. A landmark's name is one word, with no `#` and no control character. A fork is a landmark that several stretches flow to. A river that splits going down is refused, so map just one channel around an island.

A map has exactly one mouth: a landmark that stretches flow to and none flows from. If yours has separate river systems, give their number with `--mouths`. A map with any other number is refused, and the message names every mouth. That catches a misspelt landmark, which cuts off the river above it. But a slip that spells another real landmark can still go unnoticed.

Other columns are ignored. No cell may have a line break, not even a heading or a cell of those columns, because two stray quotes, such as ditto marks, make one cell of all the rows between them. This refuses a spreadsheet's wrapped notes too, so put each note on one line.

Write a length as `1200`. A comma makes two cells of it, so a map is refused if a row's `metres` is one or two digits and the very next cell is exactly three digits, not counting spaces around them. A map that really means that can put `metres` last. A comma in a length of 100 km or more can still go unnoticed, if its row also leaves off a last column.

## Names
Two names of a river or a landmark, in the map or the log, are the same if they differ only in:
- case, or whether an accented letter was typed as one character or two
- characters that can't be seen, such as a soft hyphen or U+200E (Unicode's default ignorable characters)
- white space at either end, or the kind or amount of it between words, such as a no-break space
- which of `I`, `İ`, `ı` and `i` they have, since those are all one letter

So `Kızılırmak` is `KIZILIRMAK`, but `kır` and `kir` are the same name too, and can't be two landmarks on one map. Other accents matter, so `kopru` isn't `köprü`.

## What's proved, and what's tested
These rules are proved for every map and log.

Placing a walk:
- **Opposite walks match.** The left going up is the right going down, and the other way round. If a walk up to any point and the walk back are both placed in full, they cover the same parts of the same stretches.
- **It doesn't matter which landmark a start is measured from.** A placed walk starts exactly the stated distance along the river from its landmark. If two walks go the same way between the same two points on the same side, and both are placed in full, they cover the same bank.
- **A walk is followed from its start, without a break.** It's only cut short where the map ends, or going up, at a fork that its `via` doesn't settle. None of it is placed if it's dated after the report, its start can't be found, or it names a landmark that's unknown or off its way. A walk that isn't placed in full is given a reason. That it's the right reason is only tested.
- **No branch without evidence.** Measuring or walking only goes up from a fork if `via` names a landmark up that branch, and none up any other.

Counting:
- **Every bag on a readable line counts once:** on a stretch, as unplaced, or as left out by `--since`.
- **A walk's bags are shared by distance.** Each share is less than a hundredth of a bag from the exact proportion. A stretch gets just its shares of the walks that aren't left out. Which share gets an odd hundredth is only tested.
- **Overlaps count once.** The distance covered on a stretch's bank is the number of its metres that any walk was placed on, apart from walks that are left out.
- **A walk is left out just if it's dated before `--since`, or with that option, after the report.** `--since` is never after the report's date.

Overdue bank:
- **A metre of bank is overdue just if no walk was placed on it in the last `--days` days.** A walk exactly that long ago counts. The metre is never visited just if no walk was placed on it at all. Both count the walks that `--since` leaves out. This goes by where walks were placed, so a mistyped line can hide overdue bank, or leave cleared bank overdue.
- **Lengths are whole, and longest first.** A length runs on until the river changes its name or ends, or it meets visited bank. Equal lengths go by river, then left bank first, then lowest first. The order of the rivers is only tested.
- **Either line of a pair on the sheet covers exactly its length of bank,** and is placed in full, unless it's dated after the report. This is proved of the line's start, direction, distance, side and `via`. That its text reads back the same, and has no needless `via`, is only tested.

Before and after a report:
- **A report is only made from a map with as many mouths as `--mouths` says.**
- **A map only loads if no cell has a line break, and no landmark's name has a control character.**
- **A report is only made if both readers found the same entries on the same lines.** It's made from just those lines.
- **If a report exits with 0, every line was readable, and every walk of the last `--days` days was placed in full,** with `--since` or without. So was every older walk that isn't left out. 0 says nothing about the older ones that are, though they still affect "Never visited". From `compare`, 0 only means that the readers agree, even on lines that neither can read.

Apart from those checks on the files, the proofs start from the stretches and entries that were read, and stop at the numbers and lists that the report is written from. They don't show that the program always gets as far as a report: indexes and sums are checked as it runs, and a failed check would stop it.

Only tested:
- that both readers read the log correctly, and that the Python module stores a walk, also on a full disk
- that each row of the map becomes a stretch, also with generated rows and stray quotes
- refusing a map for a thousands comma
- finding a landmark by its name, and telling whether two river names are the same, also with generated spellings
- that a good map and log get a report, and each refusal's message, order and exit code
- reading the options and their defaults, and finding today's date in the machine's time zone
- the printed report: its totals and figures, cutting each list to `--top` rows, naming where a length begins and ends, and which rows `--walks` and the sheet show

The whole printed report and its exit code are also compared with a slow model that steps a metre at a time, on small generated rivers and logs. A map of 20,000 stretches with 200,000 walks takes a few seconds, however far off their `via` landmarks are. Time and memory grow with the stretches that each walk crosses: at 50 each, that's 1.5 GB. Measuring a start takes as long as walking that far would, so 20,000 starts that are each measured up through 4,000 forks take about 20 seconds.
