Cleanups from 2026-04-01 to 2027-01-09
Walks: 1
Bags: 8, with 0 unplaced
Bank covered: 1,200 m of 14,800 m
Left out: 3 walks and 1,234 bags

Bags per stretch (left and right are looking downstream)
river        from        to           length  left covered  right covered  bags
Alder        source      weir        2,500 m           0 m            0 m  0.00
Alder        weir        fork        1,400 m           0 m            0 m  0.00
Alder        fork        mill          800 m           0 m            0 m  0.00
Alder        mill        quay        1,200 m       1,200 m            0 m  8.00
Otter Brook  spring      otter-pool    900 m           0 m            0 m  0.00
Otter Brook  otter-pool  fork          600 m           0 m            0 m  0.00

Overdue after 90 days: 13,600 m, longest 1 of 4
 length  river  bank   from    to
5,900 m  Alder  right  source  quay

Never visited: 13,600 m, longest 1 of 4
 length  river  bank   from    to
5,900 m  Alder  right  source  quay
