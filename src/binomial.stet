// Clopper-Pearson confidence limits for the chance of a hit, from independent draws.

// Returns the chance at which `hits` or more would come up with probability `risk`. So the true
// chance is below this limit in at most that share of samples.
pub fn lower_limit(hits: Int, draws: Int, risk: F64) -> F64 {
  require 0 <= hits <= draws, 0.0 < risk <= 0.5
  claim 0.0 <= result <= 1.0

  if hits == 0 { return 0.0 }

  // Bisect until no float is left between the ends.
  var low = 0.0, high = F64(hits) / F64(draws)
  loop {
    invariant 0.0 <= low <= high <= 1.0

    middle = (low + high) / 2.0
    if middle <= low or middle >= high { return low }
    if probability_of_at_least(hits, draws, middle) <= risk { low = middle } else { high = middle }
  }
}

// Returns the chance at which `hits` or fewer would come up with probability `risk`.
pub fn upper_limit(hits: Int, draws: Int, risk: F64) -> F64 {
  claim 0.0 <= result <= 1.0

  1.0 - lower_limit(draws - hits, draws, risk)
}

// The chance has to be under hits / draws. The terms then only shrink, so the sum can stop early.
fn probability_of_at_least(hits: Int, draws: Int, chance: F64) -> F64 {
  misses = draws - hits
  ln_ways = ln_factorial(draws) - ln_factorial(hits) - ln_factorial(misses)
  odds = chance / (1.0 - chance)

  var term = (ln_ways + F64(hits) * chance.ln() + F64(misses) * (-chance).log1p()).exp()
  var sum = term
  for count in hits..draws {
    term *= odds * F64(draws - count) / F64(count + 1)
    if sum + term == sum { break }
    sum += term
  }

  sum
}

fn ln_factorial(n: Int) -> F64 { (F64(n) + 1.0).ln_gamma() }
