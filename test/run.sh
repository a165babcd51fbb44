#!/bin/sh
# Runs the built program, $PROGRAM, on a log that the Python module stored, and on the demo.
set -eu
project=$(dirname "$0")/..

python3 "$project/python/cleanup_log.py" log 2027-01-03 mill up 1.2km L 4 via otter-pool
python3 "$project/python/cleanup_log.py" log 2027-01-04 mill down 300m R 2
test "$("$PROGRAM" compare log)" = 'The readers agree: 2 walks, and 0 unreadable lines.'

# One of the demo's walks meets a fork with no evidence, so its report exits with 1.
code=0
"$PROGRAM" report "$project/demo/river.csv" "$project/demo/walks.log" --today 2027-01-09 --top 3 \
  > report || code=$?
test "$code" = 1
diff "$project/demo/report.txt" report

# README.md shows the demo's files as they are.
for file in river.csv walks.log report.txt; do
  sed -n "/^$(head -n 1 "$project/demo/$file")\$/,/^\`\`\`/p" "$project/README.md" | sed '$d' |
    diff "$project/demo/$file" -
done

# README.md's season. Its lists of bank, and the line that needs attention, are the whole log's.
code=0
"$PROGRAM" report "$project/demo/river.csv" "$project/demo/walks.log" --today 2027-01-09 \
  --since 2026-12-01 --top 3 > season || code=$?
test "$code" = 1
grep -A 4 '^Cleanups from' "$project/README.md" > shown
head -n 5 season | diff shown -
test "$(head -n 14 season)" = "$(head -n 14 "$project/src/end_to_end/reports/season.txt")"
test "$(sed -n '/^Overdue/,$p' season)" = "$(sed -n '/^Overdue/,$p' report)"

# README.md's way from a report to a logged visit.
report() { "$PROGRAM" report "$project/demo/river.csv" walks.log --today 2027-01-09 "$@" || test $? = 1; }
cp "$project/demo/walks.log" walks.log
report --sheet > before
grep -qx 'DATE 400m above fork up 1100m R BAGS via spring' before
python3 "$project/python/cleanup_log.py" walks.log 2027-01-09 400m above fork up 1100m R 3 via spring
report > after
grep -qx 'Overdue after 90 days: 10,500 m, longest 4 of 4' after
