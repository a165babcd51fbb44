Cleanups up to 2027-01-09
Walks: 4
Bags: 15, with 0 unplaced
Bank covered: 2,000 m of 2,000 m

Bags per stretch (left and right are looking downstream)
river  from  to    length  left covered  right covered   bags
Alder  weir  mill   700 m         700 m          700 m  10.50
Alder  mill  quay   300 m         300 m          300 m   4.50

Overdue after 90 days: none

Never visited: none
