Cleanups up to 2027-01-09
Walks: 2
Bags: 7, with 0 unplaced
Bank covered: 1,100 m of 3,400 m

Bags per stretch (left and right are looking downstream)
river       from  to      length  left covered  right covered  bags
Alder       mill  quay   1,200 m           0 m          600 m  5.00
Birch Beck  tarn  beach    500 m         500 m            0 m  2.00

Overdue after 90 days: 2,300 m, longest 1 of 3
 length  river  bank  from  to
1,200 m  Alder  left  mill  quay

Never visited: 2,300 m, longest 1 of 3
 length  river  bank  from  to
1,200 m  Alder  left  mill  quay
