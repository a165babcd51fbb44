Cleanups up to 2027-01-09
Walks: 5
Bags: 30, with 1 unplaced
Bank covered: 4,600 m of 14,800 m

Bags per stretch (left and right are looking downstream)
river        from        to           length  left covered  right covered   bags
Alder        source      weir        2,500 m           0 m            0 m   0.00
Alder        weir        fork        1,400 m       1,400 m            0 m   6.00
Alder        fork        mill          800 m         800 m          800 m  13.20
Alder        mill        quay        1,200 m           0 m        1,200 m   7.80
Otter Brook  spring      otter-pool    900 m           0 m            0 m   0.00
Otter Brook  otter-pool  fork          600 m         400 m            0 m   2.00

Overdue after 90 days: 11,600 m, longest 5 of 5
 length  river        bank   from    to
3,900 m  Alder        left   source  fork
3,900 m  Alder        right  source  fork
1,500 m  Otter Brook  right  spring  fork
1,200 m  Alder        left   mill    quay
1,100 m  Otter Brook  left   spring  400 m above fork

Never visited: 10,200 m, longest 5 of 5
 length  river        bank   from    to
3,900 m  Alder        right  source  fork
2,500 m  Alder        left   source  weir
1,500 m  Otter Brook  right  spring  fork
1,200 m  Alder        left   mill    quay
1,100 m  Otter Brook  left   spring  400 m above fork

Lines for the log (use one of each pair)
# Alder, left bank
DATE source down 3900m L BAGS
DATE fork up 3900m R BAGS via source
# Alder, right bank
DATE source down 3900m R BAGS
DATE fork up 3900m L BAGS via source
# Otter Brook, right bank
DATE spring down 1500m R BAGS
DATE fork up 1500m L BAGS via spring
# Alder, left bank
DATE mill down 1200m L BAGS
DATE quay up 1200m R BAGS
# Otter Brook, left bank
DATE spring down 1100m L BAGS
DATE 400m above fork up 1100m R BAGS via spring

Needs attention
line 6  200 m and 1 bag unplaced: no landmark says which branch was taken at fork
