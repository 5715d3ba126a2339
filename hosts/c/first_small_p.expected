p = 1e-05
