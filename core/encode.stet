// Writes the differences between two of a ring's states. For each page that differs, in order:
//
//   LEB128    how many pages were skipped since the last one, or since the start
//   4 bytes   a bit for each of its 32 rows, set if the row differs
//   and for each of those rows:
//     2 bytes   a bit for each of its 16 bytes, set if the byte differs
//     the rest  the new values of those bytes
//
// Masks are little-endian, lowest bit first. A full state is its differences from all zeros.

import leb128
import masks
import ./pages { RowMask, page_size, row_size }
import ./ring { Ring }

const max_row_bytes = 2 + row_size
const max_page_bytes = leb128.max_size + 4 + 32 * max_row_bytes

// The room that `write_differences` needs, whatever the two states are.
pub fn max_size(world_size: Size) -> Size { pages.count_for(world_size) * max_page_bytes }

// Writes what turns the state of age `since`, or zeros if that's none, into the newest state.
// Returns how many bytes that took. The bytes of `out` after those may be overwritten too.
pub simd fn write_differences(states: Ring, since: Size?, edit out: [u8]) -> Size {
  require states.size > 0 and (since else 0) < states.size
  require out.size >= max_size(states.world_size)

  var size: Size = 0, next_page: Size = 0
  states.each_changed_page(since, (number, candidates, before, after) => {
    edit room = out[size..size + max_page_bytes]
    mask_at = write_leb128(number - next_page, edit room)
    (rows, rows_size) = write_rows(candidates, before, after, edit room[mask_at + 4..])

    // A page is left out if all that changed in it has changed back.
    if rows != 0 {
      room.store_le32(mask_at, rows)
      size += mask_at + 4 + rows_size
      next_page = number + 1
    }
  })

  size
}

// std's version appends to a List, which could allocate.
inline fn write_leb128(number: Size, edit out: [u8]) -> Size {
  var left = number, last: Size = 0
  while left >= 0x80 {
    out[last] = u8.wrap(left) | 0x80
    left >>= 7
    last += 1
  }

  out[last] = u8(left)
  last + 1
}

// Returns those of the candidates that really differ, and how many bytes they took.
inline fn write_rows(
  candidates: RowMask,
  before: [u8],
  after: [u8],
  edit out: [u8],
) -> (RowMask, Size) {
  require before.size == page_size, after.size == page_size

  var left = u64(candidates), rows = candidates, size: Size = 0
  while left != 0 {
    row = masks.first_set_bit(left)
    left = masks.clear_first_set_bit(left)
    values = after.chunk(row, row_size)
    changed = pages.differing_bytes(before.chunk(row, row_size), values)
    if changed == 0 {
      rows ^= u32(1) << row
      continue
    }

    write_row(changed, values, edit out[size..size + max_row_bytes])
    size += 2 + changed.count_ones()
  }

  (rows, size)
}

// One shuffle packs the changed bytes of each half of the row, and the second half is then stored
// over the first one's unused end. That's about four times as fast as a loop over the mask's bits.
inline fn write_row(changed: u16, values: [u8], edit out: [u8]) {
  require values.size == row_size, out.size == max_row_bytes

  (low, high) = (u8.wrap(changed), u8.wrap(changed >> 8))
  var row = [u8(0); row_size], picks = [u8(0); row_size], packed = [u8(0); row_size]
  for k in 0..row_size { row[k] = values[k] }
  picks.store_le64(0, bit_positions[low])
  picks.store_le64(8, bit_positions[high] | 0x0808_0808_0808_0808)
  for k in 0..row_size { packed[k] = row[picks[k] & 15] }

  out.store_le16(0, changed)
  out.store_le64(2, packed.load_le64(0))
  out.store_le64(2 + low.count_ones(), packed.load_le64(8))
}

// For each mask, the positions of its set bits, one in each byte from the lowest.
const bit_positions = list_bit_positions()

fn list_bit_positions() -> [u64; 256] {
  var all = [u64(0); 256]
  for mask in 0..256 {
    for bit in reverse 0..8 {
      if ((mask >> bit) & 1) == 1 { all[mask] = (all[mask] << 8) | u64(bit) }
    }
  }

  all
}
