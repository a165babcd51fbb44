Cleanups up to 2027-01-09
Walks: 1
Bags: 999,999,999, with 999,994,099 unplaced
Bank covered: 5,900 m of 14,800 m

Bags per stretch (left and right are looking downstream)
river        from        to           length  left covered  right covered      bags
Alder        source      weir        2,500 m       2,500 m            0 m  2,500.00
Alder        weir        fork        1,400 m       1,400 m            0 m  1,400.00
Alder        fork        mill          800 m         800 m            0 m    800.00
Alder        mill        quay        1,200 m       1,200 m            0 m  1,200.00
Otter Brook  spring      otter-pool    900 m           0 m            0 m      0.00
Otter Brook  otter-pool  fork          600 m           0 m            0 m      0.00

Overdue after 90 days: 8,900 m, longest 1 of 3
 length  river  bank   from    to
5,900 m  Alder  right  source  quay

Never visited: 8,900 m, longest 1 of 3
 length  river  bank   from    to
5,900 m  Alder  right  source  quay

Where each walk was placed
line  river  bank  from    to        bags
   1  Alder  left  source  weir  2,500.00
   1  Alder  left  weir    fork  1,400.00
   1  Alder  left  fork    mill    800.00
   1  Alder  left  mill    quay  1,200.00

Needs attention
line 1  999,994,099 m and 999,994,099 bags unplaced: the map ends at quay
