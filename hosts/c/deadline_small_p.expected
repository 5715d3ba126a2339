0 tried
25000 tried
50000 tried
75000 tried
p = 0.00232 from 99999 samples
