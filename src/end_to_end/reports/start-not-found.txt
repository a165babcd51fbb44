Cleanups up to 2027-01-09
Walks: 7
Bags: 23, with 23 unplaced
Bank covered: 0 m of 14,800 m

Bags per stretch (left and right are looking downstream)
river        from        to           length  left covered  right covered  bags
Alder        source      weir        2,500 m           0 m            0 m  0.00
Alder        weir        fork        1,400 m           0 m            0 m  0.00
Alder        fork        mill          800 m           0 m            0 m  0.00
Alder        mill        quay        1,200 m           0 m            0 m  0.00
Otter Brook  spring      otter-pool    900 m           0 m            0 m  0.00
Otter Brook  otter-pool  fork          600 m           0 m            0 m  0.00

Overdue after 90 days: 14,800 m, longest 1 of 4
 length  river  bank  from    to
5,900 m  Alder  left  source  quay

Never visited: 14,800 m, longest 1 of 4
 length  river  bank  from    to
5,900 m  Alder  left  source  quay

Needs attention
line 1  600 m and 3 bags unplaced: its start can't be found: no landmark says which branch was taken at fork
line 2  100 m and 1 bag unplaced: its start can't be found: its landmarks are on different branches at fork
line 3  500 m and 2 bags unplaced: its start can't be found: the map ends at quay
line 4  500 m and 2 bags unplaced: its start can't be found: the map ends at spring
line 5  100 m and 4 bags unplaced: oter-pool isn't on the map
line 6  100 m and 5 bags unplaced: frok isn't on the map
line 7  100 m and 6 bags unplaced: 2027-01-10 is after the report's date
line 8  unreadable, so no bags are counted: expected a distance such as 300m or 1.2km
