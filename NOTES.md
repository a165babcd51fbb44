# Notes

## Open questions
None.

## Rules that must always hold
1. The same bank lands on the same stretches and side, whichever way it was walked and whichever landmark its start was measured from.
2. A metre of bank counts once toward the distance covered, however many walks overlap there.
3. Every bag counts exactly once: the stretches' printed bags, the unplaced ones and those that `--since` leaves out add up exactly to the bags on the log's readable lines.
4. Neither measuring nor walking goes up from a fork without a landmark that shows which branch it took.
5. Bank that nobody has visited lately is never hidden, and bank that somebody has is never called overdue.
6. No report comes from a log that the old reader and the new one read differently.
7. A report is only made from a map with the stated number of mouths, and with every stretch that was written in it.
8. Each share of a walk is less than a hundredth of a bag from its part of the distance, whichever way it was walked.
9. Either line of a pair on the sheet, filled in, is placed in full, on exactly its row's length of bank.
10. If a report exits with 0, every walk of the last `--days` days was placed in full, with `--since` or without.
11. With `--since`, `Walks` and `Bags` count just the walks from that date to the report's.
12. Spelling a name in another way that README.md calls the same changes no figure in the report.

## Other rules
- Two identical lines are two walks, and the bags of both count.
- A walk is on one bank. Someone who cleared both writes two lines.
- A line has a measured start just if its third word is `above` or `below`, so those words can still name landmarks. It's too short with fewer than eight words, and gets the same message as any short line.
- A distance, walked or measured, is at least a metre. It, a stretch's length and a count of bags each have at most nine digits.
- Readers that disagree give no report. The lines that they differ on are listed.
- A line that neither reader can read is listed, and its bags aren't in any total. `compare` counts it as agreement.
- A walk isn't placed at all if it's dated after the report, names a landmark that isn't on the map, has a start that can't be found, or has a `via` off its way. Unless `--since` leaves it out, its bags are unplaced, and it needs attention. That holds when `--today` looks back, too.
- With a measured start, the reason given is the first of those four. From a landmark, it's the date, then the start, and then the first `via` that's either unknown or off the way.
- A `via` is on the way if it's the start, ahead of it, or on the way measured, ends included. If measuring went up a branch of a fork, it may also be upstream of the start. A refusal names the start as the line does, but in metres: `weir isn't downstream of 1,300 m above quay`.
- The landmark that a start is measured from isn't evidence, unless `via` names it too. A start measured down onto a branch needs no evidence for it, and one exactly at a fork is on no branch.
- A walk that's cut short, by a fork or by the end of the map, counts as far as it was followed. The rest needs attention, with its share of the bags.
- A landmark that the walker never reached is evidence, as where they were heading: `mill up 1km via source` takes the source's branch.
- Only landmarks are evidence at a fork. A river's name isn't, nor a distance that fits just one branch. Landmarks on different branches stop the walk at that fork.
- Hundredths left over from sharing a walk's bags go to the largest remainders. A tie goes to the lowest stretch, and to the unplaced distance last.
- The `bags` columns always show two decimals. The summary and "Needs attention" show two only where the figure isn't whole, and only exactly one is `1 bag`.
- Overdue means 90 days without a visit, unless `--days` says otherwise. A visit exactly `--days` ago is still recent. A walk with no bags is a visit.
- A walk that `--since` leaves out is a visit as far as it can be placed. There's no separate list of the bank that was missed in a period.
- Without `--today`, `--since` may be no later than the machine's date. That's checked after the map, and before the log is read.
- A length of bank runs on past landmarks and forks while the river keeps its name, and ends where the name does. So a map is refused if two branches of a fork both have the name of the river below.
- Equal lengths are listed from the rivers nearest a mouth, counting stretches, then left bank first, then lowest first. Rivers that are equally near go by the order of the map's rows, compared from the mouth up.
- A line on the sheet has `via` just if it must take a branch at a fork, in measuring or in walking. It names the first landmark at or above the length's upper end.
- A river that splits going down, as around an island, is refused.
- A map with a circle or no stretches is refused. So is one with a repeated heading, a row of the wrong length, or a line that ends in CR alone.
- A line break in a map's cell is an LF or a CR. It's reported ahead of any mistake in the cells' values, with its column's heading, or else that column's number.
- A landmark's name with a control character (U+0000 to U+001F, or U+007F to U+009F) is refused like any other bad cell, so a map's first bad cell is the one reported. If the name also has a line break, a # or more than one word, the message is about that. Tabs around a name aren't part of it. A river's name may have a control character, which the report masks.
- A combining dot (U+0307) on an `i` is that letter's own dot, and no accent. A name that's nothing but invisible characters is allowed, and all such names are the same.
- Thousands commas are looked for last, and the first such line is reported. The digits are 0 to 9, the spaces around them may be of any kind, and the next cell may be in any column.
- A map's mouths are counted after its other checks, apart from the one for thousands commas. A refusal names them in the order that they first appear under `to`, as they're spelt there.
- The Python module stores a walk without a note, and refuses one that has one. If the disk fills, it fails and leaves the log's lines as they were. It doesn't wait for the disk, so a power cut can lose the latest walks.
- Files are UTF-8. A log's lines may end in LF, CR LF or CR. Only ASCII spaces part its words, so a line with just a no-break space on it is listed as unreadable.
