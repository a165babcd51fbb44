Cleanups up to 2027-01-09
Walks: 1
Bags: 9, with 0 unplaced
Bank covered: 900 m of 1,802 m

Bags per stretch (left and right are looking downstream)
river  from    to    length  left covered  right covered  bags
Alder  source  weir    40 m          40 m            0 m  0.40
Alder  weir    fork   800 m         800 m            0 m  8.00
Alder  fork    mill    60 m          60 m            0 m  0.60
Alder  mill    quay     1 m           0 m            0 m  0.00

Overdue after 90 days: 902 m, longest 1 of 2
length  river  bank   from    to
 901 m  Alder  right  source  quay

Never visited: 902 m, longest 1 of 2
length  river  bank   from    to
 901 m  Alder  right  source  quay
