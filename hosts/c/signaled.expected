0 tried
It was stopped, so there are fewer samples than planned.
p = 0.198 from 100 samples
