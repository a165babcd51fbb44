# date     start  way  distance  bank  bags
2026-08-15 weir   down 1.4km     L     6
2026-12-05 quay   up   2km       L     9
2026-12-12 fork   down 2km       R     4   # the same bank, from the other end
2027-01-03 mill   up   1.2km     R     6   via otter-pool
2027-01-04 mill   up   1km       L     5   # which branch?
