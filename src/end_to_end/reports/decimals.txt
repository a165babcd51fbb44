Cleanups up to 2027-01-09
Walks: 6
Bags: 6, with 1.83 unplaced
Bank covered: 600 m of 600 m

Bags per stretch (left and right are looking downstream)
river  from    to      length  left covered  right covered  bags
Alder  weir    bridge   100 m         100 m          100 m  0.66
Alder  bridge  mill     100 m         100 m          100 m  0.99
Alder  mill    quay     100 m         100 m          100 m  2.52

Overdue after 90 days: none

Never visited: none

Where each walk was placed
line  river  bank   from    to      bags
   1  Alder  left   weir    bridge  0.33
   1  Alder  left   bridge  mill    0.33
   1  Alder  left   mill    quay    0.34
   2  Alder  left   weir    bridge  0.33
   2  Alder  left   bridge  mill    0.33
   2  Alder  left   mill    quay    0.34
   3  Alder  right  mill    quay    0.50
   4  Alder  right  mill    quay    1.00
   5  Alder  right  bridge  mill    0.33
   5  Alder  right  mill    quay    0.34
   6  Alder  right  weir    bridge  0.00

Needs attention
line 3  100 m and 0.50 bags unplaced: the map ends at quay
line 4  100 m and 1 bag unplaced: the map ends at quay
line 5  100 m and 0.33 bags unplaced: the map ends at quay
line 6  50 m and 0 bags unplaced: the map ends at weir
