// Some `k + 1` points lie on a polynomial of a degree below `k` just when the one through them all
// has no top term. Call such points *level*. The data and any one spare are level, and swapping
// points one at a time leads from there to any others.

part of polynomial

// The highest coefficient of the polynomial through the given points, as far as those before `end`.
spec fn top_term(has: [Bool], values: [u8], end: Int) -> u8 {
  opaque

  decreases end

  if end <= 0 { 0 } else { top_term(has, values, end - 1) ^ share(has, values, end - 1) }
}

spec fn share(has: [Bool], values: [u8], i: Int) -> u8 {
  if is_given(has, i) {
    product(reciprocal(weight(has, i, max_positions)), value_at(values, i))
  } else {
    0
  }
}

proof fn all_are_level(has: [Bool], values: [u8], k: Int) {
  require has.size == max_positions, 0 <= k < max_positions, rank(has, max_positions) == k + 1
  require every i in k..max_positions {
    top_term(first(k).with_item_at(i, true), values, max_positions) == 0
  }

  decreases k - rank(has, k)
  claim top_term(has, values, max_positions) == 0

  spec a = pages.row_of_rank(has, k, max_positions)
  if has[..k].find(false) is some(lost) {
    // Two spares are given. With the lost point in place of either, the points are level.
    spec b = pages.row_of_rank(has, k - 1, max_positions)
    spec more = has.with_item_at(lost, true)

    rank_changes(has, lost, true, k)
    all_are_level(more.with_item_at(a, false), values, k)
    all_are_level(more.with_item_at(b, false), values, k)

    leave_out_either(more, values, a, b, max_positions)
    prove gap(a, b) != 0

    // So they're level with both spares and the lost point, and then without the lost point.
    prove top_term(more, values, max_positions) == 0
    leave_out_either(more, values, a, lost, max_positions)
    prove more.with_item_at(lost, false) == has
  } else {
    first_are_ranked(has, k)
    prove every i in k..max_positions { has[i] == (i == a) } by {
      pages.rank_rises(has, k, i)
      pages.rank_rises(has, i, max_positions)
    }

    prove has == first(k).with_item_at(a, true)
  }
}

// The formula gives a point's own value just when it's level with those that are given.
proof fn fits_if_level(has: [Bool], values: [u8], target: Int) {
  require has.size == max_positions, 0 <= target < max_positions, not has[target]
  claim (interpolated(has, values, target, max_positions) == value_at(values, target))
    == (top_term(has.with_item_at(target, true), values, max_positions) == 0)

  misses_by_top_term(has, values, target, max_positions)
}

proof fn misses_by_top_term(has: [Bool], values: [u8], target: Int, end: Int) {
  require has.size == max_positions, 0 <= target < max_positions, not has[target]
  require 0 <= end <= max_positions
  decreases end

  spec more = has.with_item_at(target, true)
  spec scale = weight(has, target, max_positions)
  claim product(scale, top_term(more, values, end))
    == interpolated(has, values, target, end)
      ^ if target < end { value_at(values, target) } else { 0 }

  if end > 0 {
    spec i = end - 1
    spec divided = reciprocal(weight(more, i, max_positions))
    misses_by_top_term(has, values, target, i)
    field.distributes(scale, top_term(more, values, i), share(more, values, i))
    weight_gains(has, target, i, max_positions)
    field.associates(scale, divided, value_at(values, i))
    field.reciprocal_cancels(scale)
    field.one_changes_nothing(value_at(values, i))
    spec added = product(scale, share(more, values, i))
    spec before = interpolated(has, values, target, i)
    prove product(scale, top_term(more, values, end))
      == product(scale, top_term(more, values, i)) ^ added
    if i == target {
      prove added == value_at(values, i) and interpolated(has, values, target, end) == before
    } else {
      prove interpolated(has, values, target, end) == before ^ added
      field.sums_regroup(before, value_at(values, target), added, 0)
    }
  }
}

proof fn leave_out_either(has: [Bool], values: [u8], a: Int, b: Int, end: Int) {
  require has.size == max_positions, is_given(has, a), is_given(has, b), 0 <= end <= max_positions
  decreases end
  claim top_term(has.with_item_at(a, false), values, end)
      ^ top_term(has.with_item_at(b, false), values, end)
    == product(gap(a, b), top_term(has, values, end))

  if end > 0 {
    spec i = end - 1
    leave_out_either(has, values, a, b, i)

    // Leaving a point out multiplies each share by its gap from that point.
    leave_out(has, values, a, i)

    // The same goes for the other point.
    leave_out(has, values, b, i)
    prove gap(i, a) ^ gap(i, b) == gap(a, b)
    field.distributes(share(has, values, i), gap(i, a), gap(i, b))
    field.distributes(gap(a, b), top_term(has, values, i), share(has, values, i))
    spec without_a = has.with_item_at(a, false)
    spec without_b = has.with_item_at(b, false)
    field.sums_regroup(
      top_term(without_a, values, i),
      share(without_a, values, i),
      top_term(without_b, values, i),
      share(without_b, values, i),
    )
  }
}

proof fn leave_out(has: [Bool], values: [u8], a: Int, i: Int) {
  require has.size == max_positions, is_given(has, a), 0 <= i < max_positions

  spec fewer = has.with_item_at(a, false)
  claim share(fewer, values, i) == product(share(has, values, i), gap(i, a))

  if has[i] and i != a {
    weight_gains(fewer, a, i, max_positions)
    field.division_is_undone(weight(fewer, i, max_positions), gap(i, a))
    field.factors_swap(reciprocal(weight(has, i, max_positions)), value_at(values, i), gap(i, a))
  }
}

proof fn weight_gains(has: [Bool], added: Int, position: Int, end: Int) {
  require 0 <= added < has.size, not has[added]
  decreases end

  spec before = weight(has, position, end)
  claim weight(has.with_item_at(added, true), position, end)
    == if added < end and added != position {
      product(before, gap(position, added))
    } else {
      before
    }

  if end > 0 {
    weight_gains(has, added, position, end - 1)
    field.factors_swap(weight(has, position, end - 1), gap(position, added), gap(position, end - 1))
  }
}

proof fn only_given_count(has: [Bool], a: [u8], b: [u8], target: Int, end: Int) {
  require every i in 0..has.size {
    if has[i] { value_at(a, i) == value_at(b, i) }
  }

  decreases end
  claim interpolated(has, a, target, end) == interpolated(has, b, target, end)

  if end > 0 { only_given_count(has, a, b, target, end - 1) }
}

pub proof fn rank_changes(has: [Bool], at: Int, mark: Bool, end: Int) {
  require 0 <= at < has.size, has[at] != mark
  decreases end
  claim rank(has.with_item_at(at, mark), end)
    == rank(has, end) + if at >= end { 0 } else if mark { 1 } else { -1 }

  if end > 0 { rank_changes(has, at, mark, end - 1) }
}

pub proof fn first_are_ranked(has: [Bool], k: Int) {
  require 0 <= k <= has.size, every i in 0..k { has[i] }
  decreases k
  claim rank(has, k) == k

  if k > 0 { first_are_ranked(has, k - 1) }
}
