// A world is cut into pages, and a page into rows, which are the unit of comparing.

import masks

// A row is one vector on every processor, and a page has one row for each bit of a u32.
pub const row_size = 16
pub const page_size = 32 * row_size

// Work is done a block at a time, so that a row's place in its block fits in a u16.
pub const block_pages = 128
pub const block_rows = 32 * block_pages
pub const block_size = block_pages * page_size

pub type Row = [u8; row_size]

// Bit k stands for a page's row k.
pub type RowMask = u32

pub fn count_for(world_size: Size) -> Size { world_size.ceil_div(page_size) }

pub fn blocks_for(world_size: Size) -> Size { world_size.ceil_div(block_size) }

pub const blank_page = [u8(0); page_size]

pub inline fn row_at(bytes: [u8], offset: Size) -> Row {
  var row = [u8(0); row_size]
  row.copy_from(bytes[offset..offset + row_size])
  row
}

pub inline fn is_same_row(a: Row, b: Row) -> Bool { masks.bitmask_x16(k => a[k] == b[k]) == 0xffff }

pub inline fn xor(a: Row, b: Row) -> Row {
  var row = [u8(0); row_size]
  for k in 0..row_size { row[k] = a[k] ^ b[k] }
  row
}

// Takes each byte from the place that its pick names, or makes it 0 if the pick is 0x80 or more.
// That's one instruction.
pub inline fn shuffle(row: Row, picks: Row) -> Row {
  var moved = [u8(0); row_size]
  for k in 0..row_size {
    moved[k] = if picks[k] >= 0x80 { 0 } else { row[picks[k] & 15] }
  }

  moved
}

pub inline fn differing_rows(before: [u8], after: [u8]) -> RowMask {
  require before.size == page_size, after.size == page_size

  // There's a bit for each half of a row, and then each pair of bits is squeezed into one.
  halves = masks.bitmask_x64(k => before.load_le64(8 * k) != after.load_le64(8 * k))
  var rows = (halves | (halves >> 1)) & 0x5555_5555_5555_5555
  rows = (rows | (rows >> 1)) & 0x3333_3333_3333_3333
  rows = (rows | (rows >> 2)) & 0x0f0f_0f0f_0f0f_0f0f
  rows = (rows | (rows >> 4)) & 0x00ff_00ff_00ff_00ff
  rows = (rows | (rows >> 8)) & 0x0000_ffff_0000_ffff
  u32.wrap(rows | (rows >> 16))
}

// Calls `visit` with the position of each set bit, from the lowest.
pub inline fn each_bit(mask: u64, visit: fn(masks.Lane64)) {
  var left = mask
  while left != 0 {
    decreases left

    visit(masks.first_set_bit(left))
    left = masks.clear_first_set_bit(left)
  }
}

// Calls `visit` with where each of some rows starts in a block. `rows_of` gives each page's.
pub inline fn each_row_in(rows_of: fn(Size) -> RowMask, visit: fn(Size)) {
  for first in 0..block_pages by 64 {
    each_bit(masks.bitmask_x64(k => rows_of(first + k) != 0), k => {
      each_bit(rows_of(first + k), row => visit((first + k) * page_size + row * row_size))
    })
  }
}
