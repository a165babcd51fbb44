# Reviews

## 2027-01-09, after `--since` (2a2e076)
No bug found.

### What I tried, on the built program
- 1,000 random maps and logs against a separate model that steps a metre at a time, with forks, measured starts, `via`, ties, `--since`, `--days`, and landmarks called `via`, `above` or `3m`. The summary, the stretches, both lists, the lines that need attention and the exit code all matched. Filling in each sheet left nothing overdue.
- 300,000 log lines, most of them damaged with odd spaces, digits, letters and line ends. The readers agreed on all of them.
- Maps with control characters, ditto marks, odd numbers, a second header or an unclosed quote. Dates from year 0 to 9999, and `--since` in another time zone.
- Empty, swapped, doubled, piped and linked files, a report fed back as a log, a full disk for the output, a missing `.foreign` folder, and 60 writers storing walks at once.
- Sizes. A million walks took 14 s and 0.7 GB. On 20,000 stretches, 200,000 walks of 50 stretches each took 6 s and 1.5 GB. A fork with 20,000 branches took 1 s. README.md's slow case of measured starts took 17 s.

### For the owner to decide
README.md or NOTES.md already names each of these, but they could hurt a user. The most serious is first. All use `demo/river.csv` and `--today 2027-01-09`.

1. **With `--since`, a mistake in an earlier walk changes "Overdue" with no warning.** Log `2026-11-30 source down 400km L 3`, meaning `400m`. With `--since 2026-12-01`, 5,500 m that nobody walked are missing from both "Overdue" and "Never visited" (8,900 m, for 14,400 m). Nothing needs attention, and the exit code is 0. Without the option, the line is flagged and the code is 1. The other way round, `2026-11-30 mil down 1200m L 3` leaves cleared bank overdue, also with 0. The ticket says that a walk that's left out doesn't need attention. Should it, while it still counts as a visit?
2. **A season's report differs from one made by cutting the older lines out of the log.** On the demo's log, `--since 2026-12-01` gives "Never visited: 10,200 m", and the cut log gives 11,600 m. So the report doesn't list the bank that was missed that season. This is the open question in NOTES.md.
3. **A slip in the map that spells another real landmark removes a fork.** Change the last row to `Otter Brook,otter-pool,weir,600`. Then `2027-01-04 mill up 1km L 5` goes 200 m up the Alder above `fork` with no evidence, and the report exits with 0.
4. **`compare` exits with 0 on a log that can't be read at all.** A log of just `junk` gives "The readers agree: 0 walks, and 1 unreadable line." A script that uses `compare` to check a log would pass it.

## 2027-01-09, a second look (9a7cc30)
One small bug found. I looked where the review above didn't, and its four questions still stand.

### What I tried, on the built program
- Names in Turkish, Greek, German and Hebrew, in either case, with accents typed both ways, no-break spaces and invisible marks.
- Maps as spreadsheets save them: blank rows, 16,000 empty columns, and lengths such as `2.000`, `2,000` and `1e3`. The demo's map, cut short at every byte.
- An old reader that was edited and rebuilt to disagree, exit, return -1 bags or print. The first three gave exit code 3 and no report, and its printing stayed out of the report.
- Running through a link, from PATH, from another folder, with an empty environment or closed streams, and beside Python files that could shadow the reader. Ten time zones, and the largest `--days` and `--top`.
- 40 reports at once, and 100 while walks were being stored. Storing after a byte order mark, a lone CR or an unfinished note.
- Other shapes of large input: 100,000 rivers, mouths or gaps with `--sheet` and `--walks`, a million unreadable lines, a `via` at each of 2,000 forks, a 100 MB note, and 300,000 walks of the largest distance and count. None took over 7 s.

All the cases below use `--today 2027-01-09`.

### Bugs
1. **Case does matter in a name with a Turkish `İ` or `ı`.** The map's one row is `Irmak,kaynak,İskele,1000`, and the log is `2027-01-04 iskele up 500m L 4`.
   - Right answer: 500 m covered, 4 bags on the stretch, and exit code 0, as with `İskele` or `İSKELE`. README.md says that "case doesn't matter", and `iskele` is that name in lower case. `KÖPRÜ` does find `köprü`.
   - It printed `500 m and 4 bags unplaced: iskele isn't on the map`, left the bank overdue, and exited with 1. `PINAR` doesn't find `pınar` either.
   - In a river's name there's no warning. The rows `Kızılırmak,a,b,1000` and `KIZILIRMAK,b,c,1000`, with an empty log, give four overdue lengths of 1,000 m and exit code 0. `Alder` and `ALDER` give two of 2,000 m, which is right.

### For the owner to decide
Each follows the written rules, but gives a misleading report with no warning. The most serious is first.

1. **A difference that can't be seen in a river's name splits the river.** In `demo/river.csv`, write the `spring` row's `Otter Brook` with a no-break space, or with U+200E after it, as pasting from a web page can. With the demo's log and `--top 3`, the brook's 1,500 m, which is the third longest, drops out of both "Overdue" and "Never visited". The totals stay the same, and both rows still look like `Otter Brook`. Should such names match, or the map be refused?
2. **A file that's cut short can pass as whole.** With only the first five lines of `demo/river.csv`, there's no fork, so `2027-01-04 mill up 1km L 5` is placed in full and exits with 0. Cut inside that last row, `1200` reads as 1, 12 or 120 m. A log that's cut inside `L 12` gives 1 bag. Only the cuts inside a line could be noticed, by the missing line end.
3. **A thousands comma can make a stretch 1 m long.** The report writes `1,200 m`, so someone may type that in the map. It's usually refused, but not if the row also leaves off a last column. Under `river,from,to,metres,notes`, take the rows `Alder,fork,mill,800,steep` and `Alder,mill,quay,1,200`. Then `2027-01-04 quay up 500m L 4` puts 3.99 bags above `mill`, and exits with 0.
4. **Odd hundredths add up on the lower stretches.** On 40 stretches of 100 m, 100 walks of the whole 4 km with 1 bag each give the lower 20 stretches 3.00 bags each, and the upper 20 2.00. By distance, each has 2.50. The total is right, and it only shows where a walk has few bags and many stretches.
