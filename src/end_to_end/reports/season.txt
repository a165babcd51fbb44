Cleanups from 2026-12-01 to 2027-01-09
Walks: 4
Bags: 24, with 1 unplaced
Bank covered: 3,200 m of 14,800 m
Left out: 1 walk and 6 bags

Bags per stretch (left and right are looking downstream)
river        from        to           length  left covered  right covered   bags
Alder        source      weir        2,500 m           0 m            0 m   0.00
Alder        weir        fork        1,400 m           0 m            0 m   0.00
Alder        fork        mill          800 m         800 m          800 m  13.20
Alder        mill        quay        1,200 m           0 m        1,200 m   7.80
Otter Brook  spring      otter-pool    900 m           0 m            0 m   0.00
Otter Brook  otter-pool  fork          600 m         400 m            0 m   2.00

Overdue after 90 days: 11,600 m, longest 2 of 5
 length  river  bank   from    to
3,900 m  Alder  left   source  fork
3,900 m  Alder  right  source  fork

Never visited: 11,600 m, longest 2 of 5
 length  river  bank   from    to
3,900 m  Alder  left   source  fork
3,900 m  Alder  right  source  fork

Needs attention
line 5  200 m and 1 bag unplaced: no landmark says which branch was taken at fork
