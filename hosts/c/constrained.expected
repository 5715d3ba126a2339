40 accepted, 212 rejected, 0 undecided
p = 0.05
