// Counts the assignments that a design allows, exactly, however many there are.

import big { Nat }
import ./assignment { Assignment, Label }
import ./listing { all_reorderings, allowed_assignments, orders_ending_in }

part proofs/counting, proofs/multinomial

spec fn factorial(n: Int) -> Int {
  claim result >= 1

  if n <= 0 { 1 } else { n * factorial(n - 1) }
}

// a! b! ..., where the labels are in groups of a, b, ...
spec fn group_factorials(labels: [Label]) -> Int {
  claim result >= 1

  last = labels.last() else return 1
  earlier = labels[..labels.size - 1]
  group_factorials(earlier) * (earlier.count_of(last) + 1)
}

spec fn numerator(blocks: [List<Label>]) -> Int {
  last = blocks.last() else return 1
  numerator(blocks[..blocks.size - 1]) * factorial(last.size)
}

spec fn denominator(blocks: [List<Label>]) -> Int {
  claim result >= 1

  last = blocks.last() else return 1
  denominator(blocks[..blocks.size - 1]) * group_factorials(last)
}

// Returns how many different assignments come from reordering the labels within each block.
//
// A block of n units, in groups of a, b, ..., has n! / (a! b! ...) orders. Canceling prime factors
// first means that no big number is ever divided.
pub fn count_assignments(assignment: Assignment) -> Nat {
  claim result.value() == allowed_assignments(assignment).size

  var exponents = factorial_exponents(assignment)
  reduce_to_primes(edit exponents)

  var factors = List<Nat>()
  proof nothing_below_two(exponents[..min(2, exponents.size)])
  for n in 2..exponents.size {
    spec done = exponents[..min(n, exponents.size)]

    invariant product_of(factors) == above(done) and below(done) == 1

    proof powers_agree(n, exponents[n])
    if exponents[n] != 0 { factors.push(Nat.from_u64(u64(n)).pow(exponents[n])) }
  }

  proof number_of_reorderings(assignment.blocks)
  prove product_of(factors) * denominator(assignment.blocks) == numerator(assignment.blocks)
  product(factors)
}

// The count is the product of each index of the result, raised to the exponent that's there.
fn factorial_exponents(assignment: Assignment) -> List<Int> {
  claim stands_for(result, numerator(assignment.blocks), denominator(assignment.blocks))

  var exponents = List<Int>()
  for number, block in assignment.blocks {
    spec done = assignment.blocks[..number]

    invariant stands_for(exponents, numerator(done), denominator(done))

    spec shorter = exponents
    exponents.grow_to(block.size + 1, 0)
    proof zeros_change_nothing(shorter, exponents)
    var group_sizes = Map<Label, Int>()
    for position, label in block {
      spec top = numerator(done) * factorial(position)
      spec bottom = denominator(done) * group_factorials(block[..position])

      invariant stands_for(exponents, top, bottom)
      invariant exponents.size > block.size
      invariant every other: Label {
        (group_sizes.get(other) else 0) == block[..position].count_of(other)
      }

      group_sizes.increment(label)
      prove group_sizes[label] == block[..position].count_of(label) + 1
      proof adding_to_exponent(exponents, position + 1, 1, top, bottom)
      exponents[position + 1] += 1
      proof adding_to_exponent(exponents, group_sizes[label], -1, top * (position + 1), bottom)
      exponents[group_sizes[label]] -= 1
    }
  }

  exponents
}

// Moves each composite number's exponent to its prime factors, which leaves the product the same.
fn reduce_to_primes(edit exponents: [Int]) {
  claim stands_for(exponents, above(old exponents), below(old exponents))

  var divisors = List<Size?>.filled(exponents.size, none)
  for n in 2..=exponents.size.isqrt() {
    invariant are_divisors(divisors)

    if divisors[n] is not none { continue }
    for times in n..exponents.size.ceil_div(n) { divisors[n * times] = n }
  }

  for n in reverse 0..exponents.size {
    divisor = divisors[n] else continue
    proof splitting_exponent(
      exponents,
      divisor,
      n / divisor,
      above(old exponents),
      below(old exponents),
    )
    exponent = replace(edit exponents[n], 0)
    exponents[divisor] += exponent
    exponents[n / divisor] += exponent
  }
}

// Multiplying halves keeps the two sides near in size, which is much faster for large counts.
fn product(factors: [Nat]) -> Nat {
  claim result.value() == product_of(factors)

  proof product_splits(factors, factors.size / 2)
  match factors {
    [] => Nat.from_u64(1)
    [only] => only
    else => product(factors[..factors.size / 2]).mul(product(factors[factors.size / 2..]))
  }
}
