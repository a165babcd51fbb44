Cleanups up to 2027-01-09
Walks: 7
Bags: 14, with 8 unplaced
Bank covered: 500 m of 14,800 m

Bags per stretch (left and right are looking downstream)
river        from        to           length  left covered  right covered  bags
Alder        source      weir        2,500 m           0 m            0 m  0.00
Alder        weir        fork        1,400 m           0 m          300 m  3.00
Alder        fork        mill          800 m         100 m          100 m  3.00
Alder        mill        quay        1,200 m           0 m            0 m  0.00
Otter Brook  spring      otter-pool    900 m           0 m            0 m  0.00
Otter Brook  otter-pool  fork          600 m           0 m            0 m  0.00

Overdue after 90 days: 14,300 m, longest 1 of 6
 length  river  bank  from    to
4,500 m  Alder  left  source  200 m above mill

Never visited: 14,300 m, longest 1 of 6
 length  river  bank  from    to
4,500 m  Alder  left  source  200 m above mill

Where each walk was placed
line  river  bank   from              to                bags
   1  Alder  right  fork              700 m above mill  1.00
   2  Alder  right  300 m above fork  fork              3.00
   2  Alder  right  fork              700 m above mill  1.00
   5  Alder  left   200 m above mill  100 m above mill  1.00

Needs attention
line 1  300 m and 3 bags unplaced: no landmark says which branch was taken at fork
line 3  100 m and 1 bag unplaced: no landmark says which branch was taken at fork
line 4  100 m and 2 bags unplaced: weir isn't downstream of 1,300 m above quay
line 6  50 m and 1 bag unplaced: the map ends at quay
line 7  100 m and 1 bag unplaced: quay isn't upstream of 300 m above mill
