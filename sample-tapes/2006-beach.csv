start,end,word
62.00,62.31,Tell
62.36,62.69,them
62.70,62.96,how
63.02,63.32,you
63.32,63.66,met.
65.96,66.21,We
66.23,66.58,"met,"
66.85,67.13,"um,"
67.40,67.62,at
67.63,67.91,the
67.91,68.18,end
68.20,68.44,of
68.45,68.70,the
68.76,69.13,pier.
70.30,70.55,It
70.58,70.86,was
70.90,71.08,a
71.13,71.66,"Tuesday,"
71.90,72.16,or
72.19,72.47,"no,"
72.72,72.88,a
72.91,73.56,"Wednesday,"
73.80,74.28,because
74.28,74.56,the
74.60,74.90,chip
74.94,75.28,shop
75.29,75.57,was
75.61,76.00,shut.
76.22,76.46,It
76.52,76.77,was
76.77,77.31,pouring.
79.18,79.45,And
79.48,79.76,she
79.79,80.06,had
80.08,80.35,the
80.39,80.71,only
80.74,81.28,umbrella
81.29,81.52,in
81.57,81.94,town.
