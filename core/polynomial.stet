// What the spares are, for proofs, and why any `k` of a group's pieces give the rest. `values` has
// a byte for each position, and `has` marks the positions that are given.

part proofs/polynomial

import ./field { product, reciprocal }
import ./layout { max_positions }
import ./pages { rank }

// The first `k` positions have the data, and the rest lie on the polynomial through those.
pub spec fn extended(data: [u8], k: Int, position: Int) -> u8 {
  if position < k {
    value_at(data, position)
  } else {
    interpolated(first(k), data, position, max_positions)
  }
}

// Lagrange's formula for the value at `target`, as far as the positions before `end`.
pub spec fn interpolated(has: [Bool], values: [u8], target: Int, end: Int) -> u8 {
  opaque

  decreases end

  if end <= 0 { return 0 }
  rest = interpolated(has, values, target, end - 1)
  if not is_given(has, end - 1) { return rest }
  rest ^ product(factor(has, end - 1, target), value_at(values, end - 1))
}

pub spec fn factor(has: [Bool], source: Int, target: Int) -> u8 {
  divisor = product(weight(has, source, max_positions), gap(source, target))
  product(weight(has, target, max_positions), reciprocal(divisor))
}

// The product of a position's differences from the others that are given before `end`.
pub spec fn weight(has: [Bool], position: Int, end: Int) -> u8 {
  opaque

  decreases end
  claim if 0 <= position < max_positions and end <= max_positions { result != 0 }

  if end <= 0 { return 1 }
  rest = weight(has, position, end - 1)
  if is_given(has, end - 1) and end - 1 != position {
    product(rest, gap(position, end - 1))
  } else {
    rest
  }
}

pub spec fn gap(a: Int, b: Int) -> u8 { u8.wrap(a) ^ u8.wrap(b) }

spec fn is_given(has: [Bool], position: Int) -> Bool { 0 <= position < has.size and has[position] }

spec fn value_at(values: [u8], position: Int) -> u8 { values.get(position) else 0 }

spec fn first(k: Int) -> List<Bool> {
  opaque

  claim result.size == max_positions and every i in 0..max_positions { result[i] == (i < k) }

  range_list(0, max_positions).map(i => i < k)
}

// Whichever `k` positions are given, the formula finds the right value for each of the others.
pub proof fn any_are_enough(data: [u8], k: Int, has: [Bool], values: [u8], target: Int) {
  require has.size == max_positions, values.size == max_positions, rank(has, max_positions) == k
  require 0 <= target < max_positions, not has[target]
  require every i in 0..max_positions {
    if has[i] { values[i] == extended(data, k, i) }
  }

  claim interpolated(has, values, target, max_positions) == extended(data, k, target)

  spec all = range_list(0, max_positions).map(i => extended(data, k, i))
  prove every i in k..max_positions {
    top_term(first(k).with_item_at(i, true), all, max_positions) == 0
  } by {
    only_given_count(first(k), data, all, i, max_positions)

    // Each spare was made by the formula, so it's level with the data.
    fits_if_level(first(k), all, i)
  }

  rank_changes(has, target, true, max_positions)
  all_are_level(has.with_item_at(target, true), all, k)
  fits_if_level(has, all, target)
  only_given_count(has, values, all, target, max_positions)
}
