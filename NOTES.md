# Notes

## Open questions
- **What should happen when the two readers disagree?** The spec says only that entries are compared. Either reader could be the wrong one, so the lines are listed and no report is printed.
- **Does a walk that can't be followed to its end count at all?** The part before the unresolved fork, or before the end of the map, counts as visited. The rest is listed for someone to fix, with its share of the bags.
- **How do a walk's bags divide among its stretches?** The log doesn't say where each was filled, so they are shared by distance, in whole bags.
- **When is a bank overdue?** After 90 days without a visit, unless `--days` says otherwise.
- **Can a river split on its way down, as around an island?** The spec speaks only of forks met going upstream, so such a map is refused.

## Rules that must always hold
1. The same bank, walked in opposite directions, lands on the same stretch and the same side.
2. A metre of bank counts once toward the distance covered, however many walks overlap there.
3. Every bag counts exactly once: on one stretch, or as unplaced.
4. An upstream walk is never put on a branch of a fork without a landmark that shows it went there.
5. Bank that nobody has visited lately is never hidden, and bank that somebody has is never called overdue.
6. No report comes from a log that the old reader and the new one read differently.
