// Counts the assignments that a design allows, exactly, however many there are.

import big { Nat }
import ./assignment { Assignment, Label }

// Returns how many different assignments come from reordering the labels within each block.
//
// A block of n units, in groups of a, b, ..., has n! / (a! b! ...) orders. Canceling prime factors
// first means that no big number is ever divided.
pub fn count_assignments(assignment: Assignment) -> Nat {
  var exponents = factorial_exponents(assignment)
  reduce_to_primes(edit exponents)

  var factors = List<Nat>()
  for n in 2..exponents.size {
    if exponents[n] != 0 { factors.push(Nat.from_u64(u64(n)).pow(exponents[n])) }
  }

  product(factors)
}

// The count is the product of each index of the result, raised to the exponent that's there.
fn factorial_exponents(assignment: Assignment) -> List<Int> {
  var exponents = List<Int>()
  for block in assignment.blocks {
    exponents.grow_to(block.size + 1, 0)
    var group_sizes = Map<Label, Int>()
    for position, label in block {
      group_sizes.increment(label)
      exponents[position + 1] += 1
      exponents[group_sizes[label]] -= 1
    }
  }

  exponents
}

// Moves each composite number's exponent to its prime factors, which leaves the product the same.
fn reduce_to_primes(edit exponents: [Int]) {
  var divisors = List<Size?>.filled(exponents.size, none)
  for n in 2..=exponents.size.isqrt() {
    if divisors[n] is not none { continue }
    for times in n..exponents.size.ceil_div(n) { divisors[n * times] = n }
  }

  for n in reverse 0..exponents.size {
    divisor = divisors[n] else continue
    exponent = replace(edit exponents[n], 0)
    exponents[divisor] += exponent
    exponents[n / divisor] += exponent
  }
}

// Multiplying halves keeps the two sides near in size, which is much faster for large counts.
fn product(factors: [Nat]) -> Nat {
  match factors {
    [] => Nat.from_u64(1)
    [only] => only
    else => product(factors[..factors.size / 2]).mul(product(factors[factors.size / 2..]))
  }
}
