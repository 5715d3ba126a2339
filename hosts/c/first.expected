p = 0.0556
