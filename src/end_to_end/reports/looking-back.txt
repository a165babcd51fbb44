Cleanups up to 2026-08-31
Walks: 3
Bags: 20, with 5 unplaced
Bank covered: 3,400 m of 14,800 m

Bags per stretch (left and right are looking downstream)
river        from        to           length  left covered  right covered  bags
Alder        source      weir        2,500 m           0 m            0 m  0.00
Alder        weir        fork        1,400 m       1,400 m            0 m  6.00
Alder        fork        mill          800 m           0 m          800 m  3.60
Alder        mill        quay        1,200 m           0 m        1,200 m  5.40
Otter Brook  spring      otter-pool    900 m           0 m            0 m  0.00
Otter Brook  otter-pool  fork          600 m           0 m            0 m  0.00

Overdue after 0 days: 12,800 m, longest 2 of 4
 length  river  bank   from    to
5,900 m  Alder  left   source  quay
3,900 m  Alder  right  source  fork

Never visited: 11,400 m, longest 2 of 5
 length  river  bank   from    to
3,900 m  Alder  right  source  fork
2,500 m  Alder  left   source  weir

Needs attention
line 5  1,000 m and 5 bags unplaced: 2026-09-01 is after the report's date
