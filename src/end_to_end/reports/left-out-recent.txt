Cleanups from 2027-01-01 to 2027-01-09
Walks: 1
Bags: 5, with 1 unplaced
Bank covered: 800 m of 14,800 m
Left out: 4 walks and 17 bags

Bags per stretch (left and right are looking downstream)
river        from        to           length  left covered  right covered  bags
Alder        source      weir        2,500 m           0 m            0 m  0.00
Alder        weir        fork        1,400 m           0 m            0 m  0.00
Alder        fork        mill          800 m           0 m          800 m  4.00
Alder        mill        quay        1,200 m           0 m            0 m  0.00
Otter Brook  spring      otter-pool    900 m           0 m            0 m  0.00
Otter Brook  otter-pool  fork          600 m           0 m            0 m  0.00

Overdue after 30 days: 10,700 m, longest 1 of 6
 length  river  bank   from    to
3,900 m  Alder  right  source  fork

Never visited: 10,700 m, longest 1 of 6
 length  river  bank   from    to
3,900 m  Alder  right  source  fork

Where each walk was placed
line  river  bank   from  to    bags
   1  Alder  right  fork  mill  4.00

Needs attention
line 1  200 m and 1 bag unplaced: no landmark says which branch was taken at fork
line 3  left out, with 1,200 m unplaced: mil isn't on the map
line 4  left out, with 200 m unplaced: no landmark says which branch was taken at fork
