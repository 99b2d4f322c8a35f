// Applies the differences that encode.stet writes. They come from the network, so they may be any
// bytes at all.
//
// The world is padded to whole pages, and is changed in place. A RowLog gets a list with
// the *flips* of each row that changes, which are the XOR of its old and new bytes. Even if the
// update turns out to be malformed, those put the world back.

import leb128
import masks
import ./header
import ./pages { Row, RowMask, blank_page, block_pages, block_size, page_size, row_size }
import ./row_log { RowLog, entry_size }

// A row that's to become the baseline's, apart from its `changed` bytes. Their values end the 16
// bytes at `from`, in the input that `each_page` gives.
pub data Patch { offset: u16, changed: u16, from: u32 }

// The room that `apply_since` needs for a block's patches.
pub fn new_patches(world_size: Size) -> List<Patch> {
  count = min(32 * pages.count_for(world_size), pages.block_rows)
  List.filled(count, Patch { offset: 0, changed: 0, from: 0 })
}

// `stale` has to have each row in which the world differs from the baseline, for a whole number of
// blocks, and is kept that way unless the update is malformed. Then the result is false.
//
// Finding a row's values has to wait for the row before it, while setting them waits for memory.
// So a block's rows are all found and prefetched first, and then set.
pub simd fn apply_since(
  update: [u8],
  world_size: Size,
  baseline: [u8],
  edit stale: [RowMask],
  edit patches: [Patch],
  edit world: [u8],
  edit flips: RowLog,
) -> Bool {
  require update.size >= header.size, world.size == pages.count_for(world_size) * page_size
  require baseline.size == world.size

  var reader = Reader { world_size }, named = [u32(0); block_pages]
  flips.start_list()
  for number in 0..flips.block_count {
    edit block = world.chunk_up_to(number, block_size)
    before = baseline.chunk_up_to(number, block_size)
    input = update[reader.at - row_size..]
    count = reader.find_patches(update, number, before, block, edit patches, edit named)

    flips.start_part()
    edit entries = flips.room()
    var size = apply_patches(patches[..count], input, before, edit block, edit entries)

    // A stale row that the update doesn't name has changed back.
    edit was_stale = stale.chunk(number, block_pages)
    pages.each_row_in(
      index => was_stale[index] & ~named[index],
      offset => {
        size = set_row(offset, pages.row_at(before, offset), edit block, edit entries, size)
      },
    )

    flips.end_part(size)
    was_stale.copy_from(named)
  }

  reader.at == update.size
}

// Returns how many patches the block has. `named` gets their rows.
simd fn Reader.find_patches(
  edit self,
  update: [u8],
  number: Size,
  before: [u8],
  block: [u8],
  edit patches: [Patch],
  edit named: [RowMask; block_pages],
) -> Size {
  named.fill(0)
  var count: Size = 0
  @each_page(update, number, (index, rows, input, start) => {
    named[index] = rows
    var at = start
    pages.each_bit(rows, row => {
      offset = index * page_size + row * row_size
      before.prefetch(offset)
      block.prefetch(offset)
      changed = input.load_le16(at)
      at += 2 + changed.count_ones()
      patches[count] = Patch { offset: u16(offset), changed, from: u32(at - row_size) }
      count += 1
    })

    at
  })

  count
}

// Returns the size of the entries that it wrote.
inline fn apply_patches(
  patches: [Patch],
  input: [u8],
  before: [u8],
  edit block: [u8],
  edit entries: [u8],
) -> Size {
  require before.size == block.size

  var size: Size = 0
  for patch in patches {
    picks = picks_for(patch.changed)
    kept = pages.row_at(before, patch.offset)
    var row = pages.shuffle(pages.row_at(input, patch.from), picks)
    for k in 0..row_size {
      row[k] = if i8.wrap(picks[k]) < 0 { kept[k] } else { row[k] }
    }

    size = set_row(patch.offset, row, edit block, edit entries, size)
  }

  size
}

// The same, for an update that starts from zeros. Unless `is_noted`, no flips are kept.
pub simd fn apply_full(
  update: [u8],
  world_size: Size,
  is_noted: Bool,
  edit world: [u8],
  edit flips: RowLog,
) -> Bool {
  require update.size >= header.size, world.size == pages.count_for(world_size) * page_size

  var reader = Reader { world_size }
  flips.start_list()
  for number in 0..flips.block_count {
    edit block = world.chunk_up_to(number, block_size)
    flips.start_part()
    size = reader.replace_block(update, number, edit block, edit flips.room())
    flips.end_part(if is_noted { size } else { 0 })
  }

  reader.at == update.size
}

// Returns the size of the entries that it wrote.
inline fn Reader.replace_block(
  edit self,
  update: [u8],
  number: Size,
  edit block: [u8],
  edit entries: [u8],
) -> Size {
  var named = [u32(0); block_pages], size: Size = 0
  @each_page(update, number, (index, rows, input, start) => {
    named[index] = rows
    edit page = block.chunk(index, page_size)
    rest = input[start - row_size..]
    var used: Size = 0
    pages.each_bit(rows, k => {
      changed = rest.load_le16(used + row_size)
      used += 2 + changed.count_ones()
      row = pages.shuffle(pages.row_at(rest, used), picks_for(changed))
      current = pages.row_at(page, k * row_size)

      // Most rows of a full state are as they were.
      if not pages.is_same_row(row, current) {
        offset = index * page_size + k * row_size
        row_log.write_entry(u16(offset), pages.xor(row, current), edit entries, size)
        page.chunk(k, row_size).copy_from(row)
        size += entry_size
      }
    })

    start + used
  })

  // A row that the update doesn't name is all zeros.
  for index in 0..block.size / page_size {
    occupied = pages.differing_rows(blank_page, block.chunk(index, page_size))
    pages.each_bit(occupied & ~named[index], row => {
      size =
        set_row(index * page_size + row * row_size, [0; row_size], edit block, edit entries, size)
    })
  }

  size
}

// The entry is always written, and only counted if the row changed, since a branch on that would
// often be mispredicted. Returns the new size of the entries.
inline fn set_row(
  offset: Size,
  row: Row,
  edit block: [u8],
  edit entries: [u8],
  size: Size,
) -> Size {
  flips = pages.xor(row, pages.row_at(block, offset))
  block[offset..offset + row_size].copy_from(row)
  row_log.write_entry(u16(offset), flips, edit entries, size)
  if pages.is_same_row(flips, [0; row_size]) { size } else { size + entry_size }
}

// A reader stops at the first page that's malformed, so it never gets to the update's end.
type Reader { world_size: Size, at: Size = header.size, next_page: Size = 0 }

type PageIndex = Int where 0 <= it < block_pages

// The most that a page can take, if its number fits in one byte.
const max_page_bytes = 1 + 4 + 32 * (2 + row_size)

// Visits the pages of one block. `visit` gets a page's index in the block, its row mask, and some
// input with the place where its rows start, and returns where they end. The rows are known to be
// whole and inside the world, and the input begins 16 bytes before the block's first page.
inline fn Reader.each_page(
  edit self,
  update: [u8],
  block: Size,
  visit: fn(PageIndex, RowMask, [u8], Size) -> Size,
) {
  start = @at - row_size
  input = update[start..]
  room = min(@world_size - block * block_size, block_size)
  whole_pages = room / page_size
  var at: Size = row_size, next_index: Int = @next_page - block * block_pages
  while at < input.size {
    var index = next_index + input[at], mask_at = at + 1
    if input[at] >= 0x80 or not (0 <= index < whole_pages) or at > input.size - max_page_bytes {
      (index, mask_at) = check_page(input, at, next_index, room) else break
    }

    at = visit(index, input.load_le32(mask_at), input, mask_at + 4)
    next_index = index + 1
  }

  (@at, @next_page) = (start + at, block * block_pages + next_index)
}

// Reads a page with care, since it has a long number or is near an end. Returns its index and where
// its row mask is, or none if it's malformed or isn't among the block's `room` bytes.
fn check_page(input: [u8], at: Size, next_index: Int, room: Size) -> (PageIndex, Size)? {
  claim never panics
  claim terminates

  var mask_at: Int = at
  skipped = try Int.of(try leb128.read(input, edit mask_at))
  index = try PageIndex.of(try next_index.checked_add(skipped))
  if index * page_size >= room { return none }
  rows = try input.le32(mask_at)
  if not rows_fit(rows, input[mask_at + 4..], room - index * page_size) { return none }
  (index, mask_at)
}

// Whether the input has all of a page's rows, and they only set its first `room` bytes.
fn rows_fit(rows: RowMask, input: [u8], room: Int) -> Bool {
  claim never panics
  claim terminates

  var left = u64(rows), at: Size = 0
  while left != 0 {
    decreases left

    row_start = masks.first_set_bit(left) * row_size
    left = masks.clear_first_set_bit(left)
    changed = input.le16(at) else return false
    if changed != 0 and row_start + changed.bit_width() > room { return false }
    if changed.count_ones() > input.size - at - 2 { return false }
    at += 2 + changed.count_ones()
  }

  true
}

// The shuffle that moves a row's packed values to the places that its mask names, and picks nothing
// for the others. It takes the 16 bytes that end with the values, so nothing past the update's end
// has to be read.
inline fn picks_for(changed: u16) -> Row {
  (low, high) = (Int(changed) & 0xff, Int(changed) >> 8)
  var picks = [u8(0); row_size]
  for k in 0..row_size { picks[k] = low_picks[low][k] +% high_picks[high][k] }
  picks
}

// Each half of a mask gives the picks for its own half of the row. The high half also moves the low
// half's picks back, past its own values.
const low_picks = list_picks(0)
const high_picks = list_picks(8)

fn list_picks(first: Int) -> [Row; 256] {
  var all = [[u8(0); row_size]; 256]
  for mask in 0..256 {
    for k in 0..first { all[mask][k] = u8.wrap(-mask.count_ones()) }
    for bit in 0..8 {
      is_set = ((mask >> bit) & 1) == 1
      all[mask][first + bit] = if is_set { u8(16 - (mask >> bit).count_ones()) } else { 0xc0 }
    }
  }

  all
}
