Cleanups from 2027-01-01 to 2027-01-09
Walks: 2
Bags: 6, with 2 unplaced
Bank covered: 1,200 m of 14,800 m
Left out: 4 walks and 17 bags

Bags per stretch (left and right are looking downstream)
river        from        to           length  left covered  right covered  bags
Alder        source      weir        2,500 m           0 m            0 m  0.00
Alder        weir        fork        1,400 m           0 m            0 m  0.00
Alder        fork        mill          800 m           0 m            0 m  0.00
Alder        mill        quay        1,200 m       1,200 m            0 m  4.00
Otter Brook  spring      otter-pool    900 m           0 m            0 m  0.00
Otter Brook  otter-pool  fork          600 m           0 m            0 m  0.00

Overdue after 90 days: 11,100 m, longest 3 of 4
 length  river        bank   from    to
5,900 m  Alder        right  source  quay
2,200 m  Alder        left   weir    mill
1,500 m  Otter Brook  left   spring  fork

Never visited: 7,600 m, longest 3 of 3
 length  river        bank   from    to
3,900 m  Alder        right  source  fork
2,200 m  Alder        left   weir    mill
1,500 m  Otter Brook  left   spring  fork

Needs attention
line 1  left out, with 600 m unplaced: its start can't be found: no landmark says which branch was taken at fork
line 2  300 m and 1 bag unplaced: the map ends at quay
line 3  unreadable, so no bags are counted: only 'via' and landmarks may follow the bags
line 4  left out, with 300 m unplaced: 2027-01-12 is after the report's date
line 5  left out, with 500 m unplaced: the map ends at source
line 7  100 m and 1 bag unplaced: no landmark says which branch was taken at fork
