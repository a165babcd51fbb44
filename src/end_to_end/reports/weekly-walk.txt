Cleanups up to 2027-01-09
Walks: 52
Bags: 52, with 0 unplaced
Bank covered: 1,000 m of 2,000 m

Bags per stretch (left and right are looking downstream)
river  from    to      length  left covered  right covered   bags
Alder  weir    bridge   400 m         400 m            0 m  20.80
Alder  bridge  mill     300 m         300 m            0 m  15.60
Alder  mill    quay     300 m         300 m            0 m  15.60

Overdue after 90 days: 1,000 m, longest 1 of 1
 length  river  bank   from  to
1,000 m  Alder  right  weir  quay

Never visited: 1,000 m, longest 1 of 1
 length  river  bank   from  to
1,000 m  Alder  right  weir  quay
