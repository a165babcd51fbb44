Cleanups up to 2027-01-09
Walks: 7
Bags: 26, with 17 unplaced
Bank covered: 900 m of 14,800 m

Bags per stretch (left and right are looking downstream)
river        from        to           length  left covered  right covered  bags
Alder        source      weir        2,500 m           0 m            0 m  0.00
Alder        weir        fork        1,400 m           0 m            0 m  0.00
Alder        fork        mill          800 m           0 m          800 m  4.00
Alder        mill        quay        1,200 m         100 m            0 m  5.00
Otter Brook  spring      otter-pool    900 m           0 m            0 m  0.00
Otter Brook  otter-pool  fork          600 m           0 m            0 m  0.00

Overdue after 90 days: 13,900 m, longest 1 of 6
 length  river  bank  from    to
4,700 m  Alder  left  source  mill

Never visited: 13,900 m, longest 1 of 6
 length  river  bank  from    to
4,700 m  Alder  left  source  mill

Where each walk was placed
line  river  bank   from  to                  bags
   5  Alder  left   mill  1,100 m above quay  5.00
   7  Alder  right  fork  mill                4.00

Needs attention
line 1  100 m and 1 bag unplaced: quay isn't upstream of mill
line 2  100 m and 2 bags unplaced: wier isn't on the map
line 3  100 m and 3 bags unplaced: wier isn't on the map
line 4  100 m and 4 bags unplaced: its start can't be found: no landmark says which branch was taken at fork
line 6  100 m and 6 bags unplaced: fork isn't downstream of mill
line 7  200 m and 1 bag unplaced: its landmarks are on different branches at fork
