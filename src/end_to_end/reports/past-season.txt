Cleanups from 2026-06-01 to 2026-08-31
Walks: 1
Bags: 6, with 0 unplaced
Bank covered: 1,400 m of 14,800 m
Left out: 4 walks and 24 bags

Bags per stretch (left and right are looking downstream)
river        from        to           length  left covered  right covered  bags
Alder        source      weir        2,500 m           0 m            0 m  0.00
Alder        weir        fork        1,400 m       1,400 m            0 m  6.00
Alder        fork        mill          800 m           0 m            0 m  0.00
Alder        mill        quay        1,200 m           0 m            0 m  0.00
Otter Brook  spring      otter-pool    900 m           0 m            0 m  0.00
Otter Brook  otter-pool  fork          600 m           0 m            0 m  0.00

Overdue after 90 days: 13,400 m, longest 1 of 5
 length  river  bank   from    to
5,900 m  Alder  right  source  quay

Never visited: 13,400 m, longest 1 of 5
 length  river  bank   from    to
5,900 m  Alder  right  source  quay

Where each walk was placed
line  river  bank  from  to    bags
   2  Alder  left  weir  fork  6.00

Needs attention
line 3  left out, with 2,000 m unplaced: 2026-12-05 is after the report's date
line 4  left out, with 2,000 m unplaced: 2026-12-12 is after the report's date
line 5  left out, with 1,200 m unplaced: 2027-01-03 is after the report's date
line 6  left out, with 1,000 m unplaced: 2027-01-04 is after the report's date
