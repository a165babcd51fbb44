Cleanups up to 2027-01-09
Walks: 7
Bags: 3, with 0 unplaced
Bank covered: 12,300 m of 14,800 m

Bags per stretch (left and right are looking downstream)
river        from        to           length  left covered  right covered  bags
Alder        source      weir        2,500 m       2,500 m        2,500 m  0.00
Alder        weir        fork        1,400 m         900 m        1,400 m  0.00
Alder        fork        mill          800 m         300 m          100 m  0.60
Alder        mill        quay        1,200 m       1,200 m          900 m  2.40
Otter Brook  spring      otter-pool    900 m         900 m          900 m  0.00
Otter Brook  otter-pool  fork          600 m         300 m          400 m  0.00

Overdue after 90 days: 2,500 m, longest 4 of 4
 length  river        bank   from              to
1,000 m  Alder        left   500 m above fork  300 m above mill
1,000 m  Alder        right  700 m above mill  900 m above quay
  300 m  Otter Brook  left   400 m above fork  100 m above fork
  200 m  Otter Brook  right  200 m above fork  fork

Never visited: 2,500 m, longest 4 of 4
 length  river        bank   from              to
1,000 m  Alder        left   500 m above fork  300 m above mill
1,000 m  Alder        right  700 m above mill  900 m above quay
  300 m  Otter Brook  left   400 m above fork  100 m above fork
  200 m  Otter Brook  right  200 m above fork  fork

Lines for the log (use one of each pair)
# Alder, left bank
DATE 500m above fork down 1000m L BAGS via weir
DATE 300m above mill up 1000m R BAGS via weir
# Alder, right bank
DATE 700m above mill down 1000m R BAGS
DATE 900m above quay up 1000m L BAGS
# Otter Brook, left bank
DATE 400m above fork down 300m L BAGS via otter-pool
DATE 100m above fork up 300m R BAGS via otter-pool
# Otter Brook, right bank
DATE 200m above fork down 200m R BAGS via otter-pool
DATE fork up 200m L BAGS via otter-pool

Where each walk was placed
line  river        bank   from              to                bags
   1  Alder        left   300 m above mill  mill              0.60
   1  Alder        left   mill              quay              2.40
   2  Alder        left   source            weir              0.00
   2  Alder        left   weir              500 m above fork  0.00
   3  Alder        right  source            weir              0.00
   3  Alder        right  weir              fork              0.00
   3  Alder        right  fork              700 m above mill  0.00
   4  Alder        right  900 m above quay  quay              0.00
   5  Otter Brook  left   spring            otter-pool        0.00
   5  Otter Brook  left   otter-pool        400 m above fork  0.00
   6  Otter Brook  left   100 m above fork  fork              0.00
   7  Otter Brook  right  spring            otter-pool        0.00
   7  Otter Brook  right  otter-pool        200 m above fork  0.00
