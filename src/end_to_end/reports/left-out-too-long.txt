Cleanups from 2026-12-01 to 2027-01-09
Walks: 0
Bags: 0, with 0 unplaced
Bank covered: 0 m of 14,800 m
Left out: 1 walk and 3 bags

Bags per stretch (left and right are looking downstream)
river        from        to           length  left covered  right covered  bags
Alder        source      weir        2,500 m           0 m            0 m  0.00
Alder        weir        fork        1,400 m           0 m            0 m  0.00
Alder        fork        mill          800 m           0 m            0 m  0.00
Alder        mill        quay        1,200 m           0 m            0 m  0.00
Otter Brook  spring      otter-pool    900 m           0 m            0 m  0.00
Otter Brook  otter-pool  fork          600 m           0 m            0 m  0.00

Overdue after 90 days: 8,900 m, longest 2 of 3
 length  river        bank   from    to
5,900 m  Alder        right  source  quay
1,500 m  Otter Brook  left   spring  fork

Never visited: 8,900 m, longest 2 of 3
 length  river        bank   from    to
5,900 m  Alder        right  source  quay
1,500 m  Otter Brook  left   spring  fork

Needs attention
line 1  left out, with 394,100 m unplaced: the map ends at quay
