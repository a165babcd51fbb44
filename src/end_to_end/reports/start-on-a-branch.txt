Cleanups up to 2027-01-09
Walks: 5
Bags: 10, with 0 unplaced
Bank covered: 1,100 m of 14,800 m

Bags per stretch (left and right are looking downstream)
river        from        to           length  left covered  right covered  bags
Alder        source      weir        2,500 m         100 m            0 m  1.00
Alder        weir        fork        1,400 m           0 m          100 m  2.00
Alder        fork        mill          800 m         200 m            0 m  1.00
Alder        mill        quay        1,200 m           0 m            0 m  0.00
Otter Brook  spring      otter-pool    900 m           0 m          100 m  1.00
Otter Brook  otter-pool  fork          600 m         400 m          200 m  5.00

Overdue after 90 days: 13,700 m, longest 1 of 8
 length  river  bank   from                to
3,200 m  Alder  right  1,200 m above fork  quay

Never visited: 13,700 m, longest 1 of 8
 length  river  bank   from                to
3,200 m  Alder  right  1,200 m above fork  quay

Where each walk was placed
line  river        bank   from                    to                  bags
   1  Otter Brook  left   400 m above fork        fork                2.00
   1  Alder        left   fork                    600 m above mill    1.00
   2  Alder        left   300 m above weir        200 m above weir    1.00
   3  Otter Brook  right  100 m above otter-pool  otter-pool          1.00
   3  Otter Brook  right  otter-pool              400 m above fork    2.00
   4  Otter Brook  right  otter-pool              500 m above fork    1.00
   5  Alder        right  1,300 m above fork      1,200 m above fork  2.00
