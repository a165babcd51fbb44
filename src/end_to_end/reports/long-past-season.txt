Cleanups from 2026-07-01 to 2026-09-30
Walks: 2
Bags: 7, with 0 unplaced
Bank covered: 3,100 m of 14,800 m
Left out: 2 walks and 10 bags

Bags per stretch (left and right are looking downstream)
river        from        to           length  left covered  right covered  bags
Alder        source      weir        2,500 m       2,500 m            0 m  5.00
Alder        weir        fork        1,400 m           0 m            0 m  0.00
Alder        fork        mill          800 m           0 m            0 m  0.00
Alder        mill        quay        1,200 m           0 m          600 m  2.00
Otter Brook  spring      otter-pool    900 m           0 m            0 m  0.00
Otter Brook  otter-pool  fork          600 m           0 m            0 m  0.00

Overdue after 90 days: 14,200 m, longest 3 of 4
 length  river        bank   from    to
5,900 m  Alder        left   source  quay
5,300 m  Alder        right  source  600 m above quay
1,500 m  Otter Brook  left   spring  fork

Never visited: 11,700 m, longest 3 of 4
 length  river        bank   from    to
5,300 m  Alder        right  source  600 m above quay
3,400 m  Alder        left   weir    quay
1,500 m  Otter Brook  left   spring  fork
