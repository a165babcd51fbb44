Cleanups up to 2027-01-09
Walks: 1
Bags: 2, with 0 unplaced
Bank covered: 200 m of 1,800 m

Bags per stretch (left and right are looking downstream)
river       from  to    length  left covered  right covered  bags
Alder       weir  meet   100 m           0 m            0 m  0.00
Alder       meet  quay   200 m           0 m            0 m  0.00
Teal Beck   tarn  meet   300 m           0 m            0 m  0.00
Reed Drain  pipe  meet   300 m         200 m            0 m  2.00

Overdue after 90 days: 1,600 m, longest 6 of 6
length  river       bank   from              to
 300 m  Alder       left   weir              quay
 300 m  Alder       right  weir              quay
 300 m  Teal Beck   left   tarn              meet
 300 m  Teal Beck   right  tarn              meet
 300 m  Reed Drain  right  pipe              meet
 100 m  Reed Drain  left   100 m above meet  meet

Never visited: 1,600 m, longest 6 of 6
length  river       bank   from              to
 300 m  Alder       left   weir              quay
 300 m  Alder       right  weir              quay
 300 m  Teal Beck   left   tarn              meet
 300 m  Teal Beck   right  tarn              meet
 300 m  Reed Drain  right  pipe              meet
 100 m  Reed Drain  left   100 m above meet  meet

Lines for the log (use one of each pair)
# Alder, left bank
DATE weir down 300m L BAGS
DATE quay up 300m R BAGS via weir
# Alder, right bank
DATE weir down 300m R BAGS
DATE quay up 300m L BAGS via weir
# Teal Beck, left bank
DATE tarn down 300m L BAGS
DATE meet up 300m R BAGS via tarn
# Teal Beck, right bank
DATE tarn down 300m R BAGS
DATE meet up 300m L BAGS via tarn
# Reed Drain, right bank
DATE pipe down 300m R BAGS
DATE meet up 300m L BAGS via pipe
# Reed Drain, left bank
DATE 100m above meet down 100m L BAGS via pipe
DATE meet up 100m R BAGS via pipe
