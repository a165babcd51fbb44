Cleanups from 2027-01-09 to 2027-01-09
Walks: 1
Bags: 2, with 0 unplaced
Bank covered: 700 m of 14,800 m
Left out: 1 walk and 3 bags

Bags per stretch (left and right are looking downstream)
river        from        to           length  left covered  right covered  bags
Alder        source      weir        2,500 m           0 m            0 m  0.00
Alder        weir        fork        1,400 m           0 m          700 m  2.00
Alder        fork        mill          800 m           0 m            0 m  0.00
Alder        mill        quay        1,200 m           0 m            0 m  0.00
Otter Brook  spring      otter-pool    900 m           0 m            0 m  0.00
Otter Brook  otter-pool  fork          600 m           0 m            0 m  0.00

Overdue after 90 days: 14,100 m, longest 1 of 5
 length  river  bank  from    to
5,900 m  Alder  left  source  quay

Never visited: 14,100 m, longest 1 of 5
 length  river  bank  from    to
5,900 m  Alder  left  source  quay

Needs attention
line 1  unreadable, so no bags are counted: expected L or R
line 3  left out, with 1,000 m unplaced: 2027-01-10 is after the report's date
