// Facts about masks, ranks and blocks that several modules use.

part of pages

pub proof fn rank_rises(marks: [Bool], low: Int, high: Int) {
  require 0 <= low <= high <= marks.size
  decreases high
  claim 0 <= rank(marks, high) - rank(marks, low) <= high - low
  claim if every row in low..high { not marks[row] } { rank(marks, high) == rank(marks, low) }
  claim if low < high {
    if marks[low] {
      rank(marks, low) < rank(marks, high)
    } else {
      rank(marks, high) - rank(marks, low) < high - low
    }
  }

  if low < high { rank_rises(marks, low, high - 1) }
}

// As `each_bit` goes through a page's marked rows, their rank goes up by one each time.
pub proof fn rank_follows_bits(marks: [Bool], index: Int, rows: RowMask, from: Int) {
  require is_mask_of(rows, marks, index), 0 <= from <= 32
  claim rank(marks, 32 * index + min(next_bit(rows, from), 32)) == rank(marks, 32 * index + from)
  claim if has_bit(rows, from - 1) {
    rank(marks, 32 * index + from) == rank(marks, 32 * index + from - 1) + 1
  }
}

pub proof fn rank_is_unique(marks: [Bool], row: Int) {
  require 0 <= row < marks.size, marks[row]
  claim every other in 0..marks.size {
    if marks[other] and rank(marks, other) == rank(marks, row) { other == row }
  }
}

pub proof fn block_is_covered(rows: [RowMask], a: [u8], b: [u8], number: Size) {
  require cover_differences(rows, a, b), number * block_size < a.size
  claim cover_differences(
    rows.chunk(number, block_pages),
    a.chunk_up_to(number, block_size),
    b.chunk_up_to(number, block_size),
  )
}

pub proof fn block_is_covered_again(
  was_rows: [RowMask],
  rows: [RowMask],
  a: [u8],
  was_b: [u8],
  b: [u8],
  number: Size,
) {
  require cover_differences(was_rows, a, was_b), number * block_size < a.size
  require rows.size == was_rows.size, b.size == was_b.size
  require every page in 0..rows.size {
    number * block_pages <= page < (number + 1) * block_pages or rows[page] == was_rows[page]
  }

  require every i in 0..b.size {
    number * block_size <= i < (number + 1) * block_size or b[i] == was_b[i]
  }

  require cover_differences(
    rows.chunk(number, block_pages),
    a.chunk_up_to(number, block_size),
    b.chunk_up_to(number, block_size),
  )
  claim cover_differences(rows, a, b)
}

pub proof fn same_bits_are_equal(a: u64, b: u64) {
  require every k in 0..64 { has_bit(a, k) == has_bit(b, k) }
  claim a == b
}
