# Notes

## Open questions
None.

## Rules that must always hold
1. The same bank lands on the same stretches and side, whichever way it was walked and whichever landmark its start was measured from.
2. A metre of bank counts once toward the distance covered, however many walks overlap there.
3. Every bag counts exactly once: the stretches' printed bags, the unplaced ones and those that `--since` leaves out add up exactly to the bags on the log's readable lines.
4. Neither measuring nor walking goes up from a fork without a landmark that shows which branch it took.
5. Bank that nobody has visited lately is never hidden, and bank that somebody has is never called overdue.
6. No report comes from a log that the old reader and the new one read differently.
7. A report is only made from a map with the stated number of mouths, and with every stretch that was written in it.
8. Each share of a walk is less than a hundredth of a bag from its part of the distance, whichever way it was walked.
9. Either line of a pair on the sheet, filled in, is placed in full, on exactly its row's length of bank.
10. If a report exits with 0, every walk of the last `--days` days was placed in full, with `--since` or without.
11. With `--since`, `Walks` and `Bags` count just the walks from that date to the report's.
12. Spelling a name in another way that README.md calls the same changes no figure in the report.

## Other rules
### The log
- Files are UTF-8. A log's lines may end in LF, CR LF or CR. Only ASCII spaces part its words, so a line with just a no-break space on it is unreadable.
- Each line is one walk on one bank. Someone who cleared both writes two lines, and two identical lines are two walks.
- A line has a measured start just if its third word is `above` or `below`, so those words can still name landmarks. It's then too short with fewer than eight words, and gets the same message as any short line.
- The Python module refuses to store a walk that has a note. If the disk fills, it fails and leaves the log's lines as they were. It doesn't wait for the disk, so a power cut can lose the latest walks.

### Placing a walk
- Only a landmark in `via` is evidence at a fork, even one that the walker never reached: `mill up 1km via source` takes the source's branch. A river's name isn't, nor a distance that fits just one branch, nor the landmark that a start is measured from. Landmarks on different branches stop the walk at that fork.
- A start that's measured down onto a branch needs no evidence for it, and one exactly at a fork is on no branch.
- A `via` is on the way if it's the start, ahead of it, or on the way measured, ends included. If measuring went up a branch of a fork, it may also be upstream of the start. A refusal names the start as the line does, but in metres: `weir isn't downstream of 1,300 m above quay`.
- A walk that isn't placed at all is given one reason. A date after the report comes first, and then a start's landmark that isn't on the map. From a landmark, next is the first `via` that's either unknown or off the way. From a measured start, next is any unknown `via`, then a start that can't be found, and then a `via` off the way.

### The report
- Hundredths left over from sharing a walk's bags go to the largest remainders. A tie goes to the lowest stretch, and to the unplaced distance last.
- The `bags` columns always show two decimals. The summary and "Needs attention" show two only where the figure isn't whole, and only exactly one is `1 bag`.
- A visit exactly `--days` ago is still recent, and a walk with no bags is a visit.
- Equal lengths are listed from the rivers nearest a mouth, counting stretches, then left bank first, then lowest first. Rivers that are equally near go by the order of the map's rows, compared from the mouth up.
- A line on the sheet has `via` just if it must take a branch at a fork, in measuring or in walking. It names the first landmark at or above the length's upper end.
- A `--since` that's after the report's date is refused after the map is checked, and before the log is read.

### The map
- A map with several mistakes is refused for the first in this list:
  1. A cell has an LF or a CR in it. The message gives its column's heading, or else that column's number. Nothing is looked at past the point where the text stops being CSV.
  2. The CSV is faulty, as with a repeated heading, a row of the wrong length or a line that ends in CR alone, or a cell has a bad value. The first in the file is reported. For a landmark's name, a `#` or a second word is reported ahead of a control character.
  3. There are no stretches.
  4. The river splits going down.
  5. The river runs in a circle.
  6. Two branches of a fork have the name of the river below.
  7. The number of mouths is wrong. They're named in the order that they first appear under `to`, as they're spelt there.
  8. A length has a thousands comma: `metres` is one or two digits, and the very next cell, in any column, is exactly three. The digits are 0 to 9, and spaces of any kind around them don't count. The first such line is reported.
- The control characters are U+0000 to U+001F and U+007F to U+009F. Tabs around a name aren't part of it. A river's name may have a control character, which the report masks.
- A combining dot (U+0307) on an `i` is that letter's own dot, and no accent. A name that's nothing but invisible characters is allowed, and all such names are the same.
