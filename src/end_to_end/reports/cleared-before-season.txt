Cleanups from 2027-01-01 to 2027-01-09
Walks: 0
Bags: 0, with 0 unplaced
Bank covered: 0 m of 200 m
Left out: 2 walks and 5 bags

Bags per stretch (left and right are looking downstream)
river  from  to  length  left covered  right covered  bags
A      a     b    100 m           0 m            0 m  0.00

Overdue after 90 days: 100 m, longest 1 of 1
length  river  bank   from  to
 100 m  A      right  a     b

Never visited: none

Lines for the log (use one of each pair)
# A, right bank
DATE a down 100m R BAGS
DATE b up 100m L BAGS
