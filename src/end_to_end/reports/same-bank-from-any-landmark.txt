Cleanups up to 2027-01-09
Walks: 6
Bags: 14, with 0 unplaced
Bank covered: 600 m of 14,800 m

Bags per stretch (left and right are looking downstream)
river        from        to           length  left covered  right covered  bags
Alder        source      weir        2,500 m           0 m            0 m  0.00
Alder        weir        fork        1,400 m           0 m            0 m  0.00
Alder        fork        mill          800 m         100 m          200 m  8.00
Alder        mill        quay        1,200 m         300 m            0 m  6.00
Otter Brook  spring      otter-pool    900 m           0 m            0 m  0.00
Otter Brook  otter-pool  fork          600 m           0 m            0 m  0.00

Overdue after 90 days: 14,200 m, longest 1 of 6
 length  river  bank  from    to
4,600 m  Alder  left  source  100 m above mill

Never visited: 14,200 m, longest 1 of 6
 length  river  bank  from    to
4,600 m  Alder  left  source  100 m above mill

Where each walk was placed
line  river  bank   from              to                bags
   1  Alder  right  500 m above mill  300 m above mill  2.00
   2  Alder  right  500 m above mill  300 m above mill  2.00
   3  Alder  right  500 m above mill  300 m above mill  1.00
   4  Alder  right  500 m above mill  300 m above mill  1.00
   5  Alder  left   100 m above mill  mill              1.00
   5  Alder  left   mill              900 m above quay  3.00
   6  Alder  left   100 m above mill  mill              1.00
   6  Alder  left   mill              900 m above quay  3.00
