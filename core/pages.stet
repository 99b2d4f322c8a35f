// A world is cut into pages, and a page into rows, which are the unit of comparing.

part proofs/pages

import masks

// A row is one vector on every processor, and a page has one row for each bit of a u32.
pub const row_size = 16
pub const page_size = 32 * row_size

// Work is done a block at a time, so that a row's place in its block fits in a u16.
pub const block_pages = 128
pub const block_rows = 32 * block_pages
pub const block_size = block_pages * page_size

pub type Row = [u8; row_size]

// Bit k stands for a page's row k.
pub type RowMask = u32

pub fn count_for(world_size: Size) -> Size { world_size.ceil_div(page_size) }

pub fn blocks_for(world_size: Size) -> Size { world_size.ceil_div(block_size) }

pub const blank_page = [u8(0); page_size]

pub spec fn block_of(world: [u8], number: Int) -> [u8] {
  require 0 <= number * block_size <= world.size

  world[number * block_size..min((number + 1) * block_size, world.size)]
}

pub spec fn starts_row(offset: Int, size: Int) -> Bool {
  0 <= offset <= size - row_size and offset % row_size == 0
}

pub inline fn row_at(bytes: [u8], offset: Size) -> Row {
  claim offset + row_size <= bytes.size
  claim every k in 0..row_size { result[k] == bytes[offset + k] }

  var row = [u8(0); row_size]
  row.copy_from(bytes[offset..offset + row_size])
  row
}

pub inline fn is_same_row(a: Row, b: Row) -> Bool {
  claim result == (a == b)

  masks.bitmask_x16(k => a[k] == b[k]) == 0xffff
}

pub inline fn xor(a: Row, b: Row) -> Row {
  claim every k in 0..row_size { result[k] == a[k] ^ b[k] }

  var row = [u8(0); row_size]
  for k in 0..row_size { row[k] = a[k] ^ b[k] }
  row
}

// Takes each byte from the place that its pick names, or makes it 0 if the pick is 0x80 or more.
// That's one instruction.
pub inline fn shuffle(row: Row, picks: Row) -> Row {
  claim every k in 0..row_size {
    result[k] == if picks[k] >= 0x80 { 0 } else { row[picks[k] % 16] }
  }

  var moved = [u8(0); row_size]
  for k in 0..row_size {
    moved[k] = if picks[k] >= 0x80 { 0 } else { row[picks[k] & 15] }
  }

  moved
}

pub spec fn agree_on_row(a: [u8], b: [u8], row: Int) -> Bool {
  0 <= row
    and (row + 1) * row_size <= min(a.size, b.size)
    and every i in row * row_size..(row + 1) * row_size { a[i] == b[i] }
}

pub inline fn differing_rows(before: [u8], after: [u8]) -> RowMask {
  require before.size == page_size, after.size == page_size
  claim never panics
  claim every row in 0..32 { has_bit(result, row) == not agree_on_row(before, after, row) }

  // There's a bit for each half of a row, and then each pair of bits is squeezed into one.
  halves = masks.bitmask_x64(k => before.load_le64(8 * k) != after.load_le64(8 * k))
  prove every row in 0..32 {
    (has_bit(halves, 2 * row) or has_bit(halves, 2 * row + 1))
      == not agree_on_row(before, after, row)
  } by {
    loads_same(before, 16 * row, after, 16 * row)
  }

  squeeze_pairs(halves)
}

inline fn squeeze_pairs(halves: u64) -> RowMask {
  claim every row in 0..32 {
    has_bit(result, row) == (has_bit(halves, 2 * row) or has_bit(halves, 2 * row + 1))
  } by bits

  var rows = (halves | (halves >> 1)) & 0x5555_5555_5555_5555
  rows = (rows | (rows >> 1)) & 0x3333_3333_3333_3333
  rows = (rows | (rows >> 2)) & 0x0f0f_0f0f_0f0f_0f0f
  rows = (rows | (rows >> 4)) & 0x00ff_00ff_00ff_00ff
  rows = (rows | (rows >> 8)) & 0x0000_ffff_0000_ffff
  u32.wrap(rows | (rows >> 16))
}

// Calls `visit` with the position of each set bit, from the lowest.
pub inline fn each_bit(mask: u64, visit: fn(Int)) {
  var bits = Bits.of(mask)
  while bits.left != 0 {
    decreases bits.left

    visit(masks.first_set_bit(bits.left))
    bits.drop_first()
  }
}

// What's `left` of a mask, once its lowest bits have been dropped.
type Bits { left: u64, mask: u64 }
  claim every k in masks.first_set_bit(@left)..64 { has_bit(@left, k) == has_bit(@mask, k) }

inline fn Bits.of(mask: u64) -> Bits {
  claim result.mask == mask and masks.first_set_bit(result.left) == next_bit(mask, 0)

  Bits { left: mask, mask }
}

inline fn Bits.drop_first(edit self) {
  claim masks.first_set_bit(@left) == next_bit(@mask, masks.first_set_bit(old @left) + 1)

  @left = masks.clear_first_set_bit(@left)
}

// The lowest set bit from a position on, or 64 if there's none.
pub spec fn next_bit(mask: u64, from: Int) -> Int {
  opaque

  decreases 64 - from
  claim min(from, 64) <= result <= 64 and (result == 64 or has_bit(mask, result))
  claim every k in from..result { not has_bit(mask, k) }

  if from >= 64 { 64 } else if has_bit(mask, from) { from } else { next_bit(mask, from + 1) }
}

// How many of the rows before `row` are marked.
pub spec fn rank(marks: [Bool], row: Int) -> Int {
  opaque

  decreases row
  claim 0 <= result <= max(row, 0)

  if row <= 0 {
    0
  } else {
    rank(marks, row - 1) + Int(row <= marks.size and marks[row - 1])
  }
}

// Whether `offset` is where the marked row at that position starts.
pub spec fn is_row_of_rank(offset: Int, marks: [Bool], position: Int) -> Bool {
  starts_row(offset, marks.size * row_size)
    and marks[offset / row_size]
    and rank(marks, offset / row_size) == position
}

// Whether a mask has just the rows that are marked in the page at `index`.
pub spec fn is_mask_of(rows: RowMask, marks: [Bool], index: Int) -> Bool {
  0 <= index
    and 32 * index + 32 <= marks.size
    and every row in 32 * index..32 * index + 32 { marks[row] == has_bit(rows, row - 32 * index) }
}

// Whether there's a mask for each page of a whole number of blocks, with every row in which two
// padded worlds differ, and none that's past their end.
pub spec fn cover_differences(rows: [RowMask], a: [u8], b: [u8]) -> Bool {
  a.size == b.size
    and a.size % page_size == 0
    and rows.size == a.size.ceil_div(block_size) * block_pages
    and (every page in a.size / page_size..rows.size { rows[page] == 0 })
    and every i in 0..a.size {
      a[i] == b[i] or has_bit(rows[i / page_size], i % page_size / row_size)
    }
}

// The marked row that has `position` others before it, among the first `limit`.
pub spec fn row_of_rank(marks: [Bool], position: Int, limit: Int) -> Int {
  opaque

  require 0 <= limit <= marks.size
  decreases limit
  claim 0 <= result < max(limit, 1)
  claim if 0 <= position < rank(marks, limit) { marks[result] and rank(marks, result) == position }

  if limit == 0 {
    0
  } else if position < rank(marks, limit - 1) {
    row_of_rank(marks, position, limit - 1)
  } else {
    limit - 1
  }
}
