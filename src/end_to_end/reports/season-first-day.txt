Cleanups from 2026-12-01 to 2027-01-09
Walks: 2
Bags: 8, with 0 unplaced
Bank covered: 2,600 m of 14,800 m
Left out: 1 walk and 1 bag

Bags per stretch (left and right are looking downstream)
river        from        to           length  left covered  right covered  bags
Alder        source      weir        2,500 m           0 m            0 m  0.00
Alder        weir        fork        1,400 m           0 m            0 m  0.00
Alder        fork        mill          800 m         800 m          200 m  3.00
Alder        mill        quay        1,200 m       1,200 m            0 m  3.00
Otter Brook  spring      otter-pool    900 m           0 m            0 m  0.00
Otter Brook  otter-pool  fork          600 m           0 m          400 m  2.00

Overdue after 90 days: 12,200 m, longest 1 of 5
 length  river  bank  from    to
3,900 m  Alder  left  source  fork

Never visited: 12,200 m, longest 1 of 5
 length  river  bank  from    to
3,900 m  Alder  left  source  fork

Lines for the log (use one of each pair)
# Alder, left bank
DATE source down 3900m L BAGS
DATE fork up 3900m R BAGS via source

Where each walk was placed
line  river        bank   from              to                bags
   1  Alder        left   fork              mill              2.00
   1  Alder        left   mill              quay              3.00
   3  Otter Brook  right  400 m above fork  fork              2.00
   3  Alder        right  fork              600 m above mill  1.00
