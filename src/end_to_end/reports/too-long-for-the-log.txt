Cleanups up to 2027-01-09
Walks: 1
Bags: 1, with 0 unplaced
Bank covered: 1 m of 2,000,000,000 m

Bags per stretch (left and right are looking downstream)
river  from    to           length  left covered  right covered  bags
Alder  source  mill  999,999,999 m           0 m            0 m  0.00
Alder  mill    quay            1 m           1 m            0 m  1.00

Overdue after 90 days: 1,999,999,999 m, longest 2 of 2
         length  river  bank   from    to
1,000,000,000 m  Alder  right  source  quay
  999,999,999 m  Alder  left   source  mill

Never visited: 1,999,999,999 m, longest 2 of 2
         length  river  bank   from    to
1,000,000,000 m  Alder  right  source  quay
  999,999,999 m  Alder  left   source  mill

Lines for the log (use one of each pair)
# Alder, right bank
# Alder, left bank
DATE source down 999999999m L BAGS
DATE mill up 999999999m R BAGS
