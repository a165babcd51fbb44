Cleanups up to 2027-01-09
Walks: 1
Bags: 5, with 0 unplaced
Bank covered: 1,000 m of 3,000 m

Bags per stretch (left and right are looking downstream)
river        from        to          length  left covered  right covered  bags
Otter Brook  spring      otter-pool   900 m           0 m          400 m  2.00
Otter Brook  otter-pool  fork         600 m           0 m          600 m  3.00

Overdue after 90 days: 2,000 m, longest 2 of 2
 length  river        bank   from    to
1,500 m  Otter Brook  left   spring  fork
  500 m  Otter Brook  right  spring  400 m above otter-pool

Never visited: 2,000 m, longest 2 of 2
 length  river        bank   from    to
1,500 m  Otter Brook  left   spring  fork
  500 m  Otter Brook  right  spring  400 m above otter-pool
