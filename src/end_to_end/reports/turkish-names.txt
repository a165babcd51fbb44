Cleanups up to 2027-01-09
Walks: 2
Bags: 5, with 1 unplaced
Bank covered: 500 m of 4,000 m

Bags per stretch (left and right are looking downstream)
river       from    to       length  left covered  right covered  bags
Kızılırmak  pınar   İskele  1,000 m           0 m          500 m  4.00
Kızılırmak  İskele  köprü   1,000 m           0 m            0 m  0.00

Overdue after 90 days: 3,500 m, longest 2 of 3
 length  river       bank   from    to
2,000 m  Kızılırmak  left   pınar   köprü
1,000 m  Kızılırmak  right  İskele  köprü

Never visited: 3,500 m, longest 2 of 3
 length  river       bank   from    to
2,000 m  Kızılırmak  left   pınar   köprü
1,000 m  Kızılırmak  right  İskele  köprü

Needs attention
line 2  300 m and 1 bag unplaced: kopru isn't on the map
