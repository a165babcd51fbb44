# Reviews

## 2027-01-09, after `--since` (2a2e076)
No bug found.

### What I tried, on the built program
- 1,000 random maps and logs against a separate model that steps a metre at a time, with forks, measured starts, `via`, ties, `--since`, `--days`, and landmarks called `via`, `above` or `3m`. The summary, the stretches, both lists, the lines that need attention and the exit code all matched. Filling in each sheet left nothing overdue.
- 300,000 log lines, most of them damaged with odd spaces, digits, letters and line ends. The readers agreed on all of them.
- Maps with control characters, ditto marks, odd numbers, a second header or an unclosed quote. Dates from year 0 to 9999, and `--since` in another time zone.
- Empty, swapped, doubled, piped and linked files, a report fed back as a log, a full disk for the output, a missing `.foreign` folder, and 60 writers storing walks at once.
- Sizes. A million walks took 14 s and 0.7 GB. On 20,000 stretches, 200,000 walks of 50 stretches each took 6 s and 1.5 GB. A fork with 20,000 branches took 1 s. README.md's slow case of measured starts took 17 s.

### For the owner to decide
README.md or NOTES.md already names each of these, but they could hurt a user. The most serious is first. All use `demo/river.csv` and `--today 2027-01-09`.

1. **With `--since`, a mistake in an earlier walk changes "Overdue" with no warning.** Log `2026-11-30 source down 400km L 3`, meaning `400m`. With `--since 2026-12-01`, 5,500 m that nobody walked are missing from both "Overdue" and "Never visited" (8,900 m, for 14,400 m). Nothing needs attention, and the exit code is 0. Without the option, the line is flagged and the code is 1. The other way round, `2026-11-30 mil down 1200m L 3` leaves cleared bank overdue, also with 0. The ticket says that a walk that's left out doesn't need attention. Should it, while it still counts as a visit?
2. **A season's report differs from one made by cutting the older lines out of the log.** On the demo's log, `--since 2026-12-01` gives "Never visited: 10,200 m", and the cut log gives 11,600 m. So the report doesn't list the bank that was missed that season. This is the open question in NOTES.md.
3. **A slip in the map that spells another real landmark removes a fork.** Change the last row to `Otter Brook,otter-pool,weir,600`. Then `2027-01-04 mill up 1km L 5` goes 200 m up the Alder above `fork` with no evidence, and the report exits with 0.
4. **`compare` exits with 0 on a log that can't be read at all.** A log of just `junk` gives "The readers agree: 0 walks, and 1 unreadable line." A script that uses `compare` to check a log would pass it.
