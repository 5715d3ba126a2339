// Why the exponents always stand for the same fraction.

part of counting

// A list of exponents stands for a fraction. Each index is raised to its exponent, and goes above
// the line if that's positive, and below it if it's negative.
spec fn above(exponents: [Int]) -> Int {
  claim result >= 1

  n = exponents.size - 1
  if n < 1 { 1 } else { above(exponents[..n]) * n.power(exponents[n]) }
}

spec fn below(exponents: [Int]) -> Int {
  claim result >= 1

  n = exponents.size - 1
  if n < 1 { 1 } else { below(exponents[..n]) * n.power(-exponents[n]) }
}

spec fn stands_for(exponents: [Int], top: Int, bottom: Int) -> Bool {
  above(exponents) * bottom == below(exponents) * top
}

proof fn zeros_change_nothing(exponents: [Int], longer: [Int]) {
  require exponents.is_prefix_of(longer), every n in exponents.size..longer.size { longer[n] == 0 }
  claim above(longer) == above(exponents) and below(longer) == below(exponents)
  decreases longer.size

  if longer.size > exponents.size { zeros_change_nothing(exponents, longer[..longer.size - 1]) }
}

proof fn replacing_exponent(exponents: [Int], n: Int, new: Int) {
  require 1 <= n < exponents.size
  claim above(exponents.with_item_at(n, new)) * n.power(exponents[n])
    == above(exponents) * n.power(new)
  claim below(exponents.with_item_at(n, new)) * n.power(-exponents[n])
    == below(exponents) * n.power(-new)

  last = exponents.size - 1
  if n < last { replacing_exponent(exponents[..last], n, new) }
}

// n^a * n^b == n^(a + b), with the negative powers moved to the other side.
proof fn signed_powers_add(n: Int, a: Int, b: Int) {
  claim n.power(a + b) * n.power(-a) * n.power(-b) == n.power(-(a + b)) * n.power(a) * n.power(b)

  if a >= 0 and b >= 0 { power_of_sum(n, a, b) }
  if a < 0 and b < 0 { power_of_sum(n, -a, -b) }
  if a >= 0 and b < 0 {
    if a + b >= 0 { power_of_sum(n, a + b, -b) } else { power_of_sum(n, -(a + b), a) }
  }

  if a < 0 and b >= 0 {
    if a + b >= 0 { power_of_sum(n, a + b, -a) } else { power_of_sum(n, -(a + b), b) }
  }
}

proof fn cancel(a: Int, b: Int, factor: Int) {
  require factor >= 1, a * factor == b * factor
  claim a == b
}

// Adding to an index's exponent multiplies the fraction by that power of the index.
proof fn adding_to_exponent(exponents: [Int], n: Int, added: Int, top: Int, bottom: Int) {
  require 1 <= n < exponents.size, stands_for(exponents, top, bottom)

  spec next = exponents.with_item_at(n, exponents[n] + added)
  claim stands_for(next, top * n.power(added), bottom * n.power(-added))

  was = exponents[n]
  replacing_exponent(exponents, n, was + added)
  signed_powers_add(n, was, added)
  common = n.power(was) * n.power(-was)
  left = above(next) * bottom * n.power(-added)
  right = below(next) * top * n.power(added)

  // Multiplied by `common`, the left side is that of the old equation, times some powers.
  prove left * common
    == above(exponents) * bottom * (n.power(was + added) * n.power(-was) * n.power(-added))

  // So is the right side, and `signed_powers_add` says that its powers come to the same.
  prove right * common
    == below(exponents) * top * (n.power(-(was + added)) * n.power(was) * n.power(added))
  cancel(left, right, common)
}

// Moving the exponent of a * b to a and to b leaves the fraction as it was.
proof fn splitting_exponent(exponents: [Int], a: Int, b: Int, top: Int, bottom: Int) {
  require 1 <= a < exponents.size, 1 <= b < exponents.size, 1 <= a * b < exponents.size
  require stands_for(exponents, top, bottom)

  spec moved = exponents[a * b]
  spec cleared = exponents.with_item_at(a * b, 0)
  spec half_done = cleared.with_item_at(a, cleared[a] + moved)
  spec done = half_done.with_item_at(b, half_done[b] + moved)
  claim stands_for(done, top, bottom)

  (up, down) = ((a * b).power(moved), (a * b).power(-moved))
  adding_to_exponent(exponents, a * b, -moved, top, bottom)
  adding_to_exponent(cleared, a, moved, top * down, bottom * up)
  adding_to_exponent(
    half_done,
    b,
    moved,
    top * down * a.power(moved),
    bottom * up * a.power(-moved),
  )

  // Whichever sign the exponent has, the powers of a and b make up for that of a * b.
  power_of_product(a, b, moved)
  power_of_product(a, b, -moved)
  cancel(above(done) * bottom, below(done) * top, up * down)
}

spec fn product_of(factors: [Nat]) -> Int {
  last = factors.last() else return 1
  product_of(factors[..factors.size - 1]) * last.value()
}

proof fn product_splits(factors: [Nat], at: Int) {
  require 0 <= at <= factors.size
  claim product_of(factors) == product_of(factors[..at]) * product_of(factors[at..])

  if at < factors.size { product_splits(factors[..factors.size - 1], at) }
}

proof fn powers_agree(base: Int, n: Int) { claim big.power(base, n) == base.power(n) }

spec fn are_divisors(divisors: [Size?]) -> Bool {
  every n, entry in divisors {
    if entry is some(divisor) { 1 <= divisor <= n and n % divisor == 0 }
  }
}

proof fn powers_of_one(n: Int) { claim (1).power(n) == 1 }

proof fn nothing_below_two(exponents: [Int]) {
  require exponents.size <= 2
  claim above(exponents) == 1 and below(exponents) == 1

  if exponents.size == 2 {
    powers_of_one(exponents[1])
    powers_of_one(-exponents[1])
  }
}
