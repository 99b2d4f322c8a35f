// A fixed pool of pages. A world is cut into pages, which are the unit of sharing, and a page is
// cut into rows, which are the unit of comparing.

import masks

// A row is one vector on every processor, and a page has one row for each bit of a u32.
pub const row_size = 16
pub const page_size = 32 * row_size

// Work is done a block at a time, so that a row's place in its block fits in a u16.
pub const block_pages = 128
pub const block_rows = 32 * block_pages
pub const block_size = block_pages * page_size

pub type Row = [u8; row_size]

// Bit k stands for a page's row k.
pub type RowMask = u32

// A page's place in the pool.
pub type Slot = Size

// This slot always holds zeros, so the parts of a world that were never used take no room.
pub const blank: Slot = 0

// Slots above `highest_used` have never been written. They're taken last, so that the system only
// has to supply memory for as many pages as were ever alive together.
pub type Pool { bytes: List<u8>, freed: List<Slot>, freed_count: Size, highest_used: Slot }

pub fn Pool.new(capacity: Size) -> Pool {
  Pool {
    bytes: List.filled((capacity + 1) * page_size, u8(0)),
    freed: List.filled(capacity, blank),
    freed_count: 0,
    highest_used: blank,
  }
}

pub inline fn Pool.page(self, slot: Slot) -> [u8] { @bytes.chunk(slot, page_size) }

// Starts loading each cache line of a page that has one of the given rows. For the other lines it
// names the blank page, which is cheaper than a branch that can't be predicted.
pub inline fn Pool.prefetch(self, slot: Slot, rows: RowMask) {
  for line in 0..8 {
    is_needed = ((rows >> (4 * line)) & 0b1111) != 0
    @bytes.prefetch(Int(is_needed) * (slot * page_size + 64 * line))
  }
}

// How many pages are stored.
pub fn Pool.size(self) -> Int { @highest_used - @freed_count }

// Stores a copy of a page. The pool must have room for it.
pub inline fn Pool.add(edit self, page: [u8]) -> Slot {
  slot = @take_slot()
  @bytes.chunk(slot, page_size).copy_from(page)
  slot
}

fn Pool.take_slot(edit self) -> Slot {
  if @freed_count > 0 {
    @freed_count -= 1
    return @freed[@freed_count]
  }

  @highest_used += 1
  @highest_used
}

pub fn Pool.free(edit self, slot: Slot) {
  if slot == blank { return }
  @freed[@freed_count] = slot
  @freed_count += 1
}

pub fn count_for(world_size: Size) -> Size { world_size.ceil_div(page_size) }

pub fn blocks_for(world_size: Size) -> Size { world_size.ceil_div(block_size) }

pub const blank_page = [u8(0); page_size]

pub inline fn row_at(bytes: [u8], offset: Size) -> Row {
  var row = [u8(0); row_size]
  row.copy_from(bytes[offset..offset + row_size])
  row
}

pub inline fn is_same_row(a: Row, b: Row) -> Bool { masks.bitmask_x16(k => a[k] == b[k]) == 0xffff }

pub inline fn xor(a: Row, b: Row) -> Row {
  var row = [u8(0); row_size]
  for k in 0..row_size { row[k] = a[k] ^ b[k] }
  row
}

// Returns a mask with a bit for each byte in which two rows differ.
pub inline fn differing_bytes(before: [u8], after: [u8]) -> u16 {
  require before.size == row_size, after.size == row_size

  masks.bitmask_x16(k => before[k] != after[k])
}

pub inline fn differing_rows(before: [u8], after: [u8]) -> RowMask {
  require before.size == page_size, after.size == page_size

  // There's a bit for each half of a row, and then each pair of bits is squeezed into one.
  halves = masks.bitmask_x64(k => before.load_le64(8 * k) != after.load_le64(8 * k))
  var rows = (halves | (halves >> 1)) & 0x5555_5555_5555_5555
  rows = (rows | (rows >> 1)) & 0x3333_3333_3333_3333
  rows = (rows | (rows >> 2)) & 0x0f0f_0f0f_0f0f_0f0f
  rows = (rows | (rows >> 4)) & 0x00ff_00ff_00ff_00ff
  rows = (rows | (rows >> 8)) & 0x0000_ffff_0000_ffff
  u32.wrap(rows | (rows >> 16))
}

// Calls `visit` with the position of each set bit, from the lowest.
pub inline fn each_bit(mask: u64, visit: fn(masks.Lane64)) {
  var left = mask
  while left != 0 {
    decreases left

    visit(masks.first_set_bit(left))
    left = masks.clear_first_set_bit(left)
  }
}
