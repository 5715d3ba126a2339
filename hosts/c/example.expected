Allowed assignments: 400
Exact test of a difference of 3.88
  The smaller tail is greater
  400 evaluations: 6 more extreme, 1 tied, 0 failed
  p = 0.035
Sampled test of a difference of 3.88
  The smaller tail is greater
  10000 evaluations: 136 more extreme, 20 tied, 0 failed
  p = 0.0312 (99% interval 0.025 to 0.0379)
