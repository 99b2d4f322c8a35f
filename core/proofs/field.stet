// The usual laws of arithmetic hold for these bytes.

part of field

pub proof fn associates(a: u8, b: u8, c: u8) {
  claim product(product(a, b), c) == product(a, product(b, c))

  if a != 0 and b != 0 and c != 0 { logs_add(a, b) }
}

proof fn logs_add(a: u8, b: u8) {
  require a != 0, b != 0
  claim logs[product(a, b)] == (Int(logs[a]) + Int(logs[b])) % order
}

pub proof fn one_changes_nothing(a: u8) { claim product(1, a) == a and product(a, 1) == a }

pub proof fn reciprocal_cancels(a: u8) {
  require a != 0
  claim product(a, reciprocal(a)) == 1 and product(reciprocal(a), a) == 1
}

pub proof fn distributes(a: u8, b: u8, c: u8) {
  claim product(a, b ^ c) == product(a, b) ^ product(a, c)

  if a != 0 { power_distributes(logs[a], b, c) }
}

// To multiply by a power of 2 is to double that many times, and doubling keeps sums.
proof fn power_distributes(exponent: Int, b: u8, c: u8) {
  require 0 <= exponent < order
  decreases exponent

  spec a = powers[exponent]
  claim product(a, b ^ c) == product(a, b) ^ product(a, c)

  if exponent == 0 {
    one_changes_nothing(b)
    one_changes_nothing(c)
    one_changes_nothing(b ^ c)
  } else {
    power_distributes(exponent - 1, b, c)
    next_power_doubles(exponent - 1, b)
    next_power_doubles(exponent - 1, c)

    // Their sum is doubled just as each of them is.
    next_power_doubles(exponent - 1, b ^ c)
    doubling_distributes(product(powers[exponent - 1], b), product(powers[exponent - 1], c))
  }
}

proof fn next_power_doubles(exponent: Int, b: u8) {
  require 0 <= exponent < order - 1
  claim product(powers[exponent + 1], b) == doubled(product(powers[exponent], b))

  if b != 0 {
    prove product(powers[exponent], b) == powers[exponent + logs[b]]
  }
}

proof fn doubling_distributes(a: u8, b: u8) {
  claim doubled(a ^ b) == doubled(a) ^ doubled(b) by bits
}

// Multiplying by `b` undoes dividing by it.
pub proof fn division_is_undone(a: u8, b: u8) {
  require a != 0, b != 0
  claim product(reciprocal(product(a, b)), b) == reciprocal(a)

  spec divided = reciprocal(product(a, b))
  reciprocal_cancels(product(a, b))
  associates(product(divided, b), a, reciprocal(a))
  one_changes_nothing(reciprocal(a))
}

// Two factors can be applied in either order.
pub proof fn factors_swap(a: u8, b: u8, c: u8) {
  claim product(product(a, b), c) == product(product(a, c), b)

  associates(a, b, c)
}

pub proof fn sums_regroup(a: u8, b: u8, c: u8, d: u8) {
  claim (a ^ b) ^ (c ^ d) == (a ^ c) ^ (b ^ d) by bits
}
