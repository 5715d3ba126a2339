Allowed assignments: 400
Exact test of a difference of 3.88
  400 evaluations: 12 more extreme, 2 tied, 0 failed
  p = 0.035
Sampled test of a difference of 3.88
  10000 evaluations: 304 more extreme, 43 tied, 0 failed
  p = 0.0347 (99% interval 0.0301 to 0.0396)
