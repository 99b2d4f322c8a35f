// Writes the differences between two of a ring's states. For each page that differs, in order:
//
//   LEB128    how many pages were skipped since the last one, or since the start
//   4 bytes   a bit for each of its 32 rows, set if the row differs
//   and for each of those rows:
//     2 bytes   a bit for each of its 16 bytes, set if the byte differs
//     the rest  the new values of those bytes
//
// Masks are little-endian, lowest bit first. A full state is its differences from all zeros.

import leb128
import masks
import ./pages { Row, block_pages, block_rows, block_size, page_size, row_size }
import ./ring { Depth, Ring }
import ./survey { Survey, all_same, group_size }

const max_row_bytes = 2 + row_size
const max_page_bytes = leb128.max_size + 4 + 32 * max_row_bytes

// What comes before a page's rows, if it skips fewer than 128 pages, as it must within a block.
const head_size = 5

// The room that `write_differences` needs, whatever the two states are.
pub fn max_size(world_size: Size) -> Size { pages.count_for(world_size) * max_page_bytes }

// The survey is made when it's first needed in a tick, and has to be made again if it doesn't reach
// far enough. So `likely_reach` goes a little past the oldest age that the last tick asked for.
pub type Encoder { survey: Survey, oldest_asked: Size, likely_reach: Size, batch: Box<Batch> }

// The rows of one block that differ. For each, `places` says where its newest bytes are in the
// survey, and `changed` which of them differ. `positions` says where it goes, and a bit of `firsts`
// whether it's the first of its page. `offsets` and `row_bits` have the i-th row at i + 1. The
// latter is the XOR of the RowMask bits of all the rows so far.
type Batch {
  places: [u16; batch_size] = [0; batch_size],
  changed: [u16; batch_size] = [0; batch_size],
  positions: [u32; batch_size] = [0; batch_size],
  firsts: [u8; batch_size / 8] = [0; batch_size / 8],
  offsets: [u16; batch_size] = [0; batch_size],
  row_bits: [u32; batch_size] = [0; batch_size],
}

const batch_size = block_rows + 64

// How far an update has got: its size, and the page after the last one that it has.
type Cursor { size: Size = 0, next_page: Size = 0 }

pub fn Encoder.new(world_size: Size, depth: Depth) -> Encoder {
  Encoder {
    survey: Survey.new(world_size, depth),
    oldest_asked: 0,
    likely_reach: 0,
    batch: Box.of(Batch {}),
  }
}

// Has to be called whenever the ring has a new state.
pub fn Encoder.start_tick(edit self) {
  @survey.clear()
  @likely_reach = @oldest_asked + @oldest_asked / 4 + 2
  @oldest_asked = 0
}

// Writes what turns the state of age `since`, or zeros if that's none, into the newest state.
// Returns how many bytes that took. The bytes of `out` after those may be overwritten too.
pub fn Encoder.write_differences(edit self, states: Ring, since: Size?, edit out: [u8]) -> Size {
  require states.size > 0 and (since else 0) < states.size
  require out.size >= max_size(states.world_size)

  age = since else return write_full(states.newest, edit out)
  if age == 0 { return 0 }

  @oldest_asked = max(@oldest_asked, age)
  if age > @survey.reach {
    reach = max(age, max(@likely_reach, 2 * @survey.reach))
    @survey.cover(states, min(reach, states.size - 1))
  }

  var cursor = Cursor {}
  block_count = pages.blocks_for(states.world_size)
  for number in 0..block_count {
    (offsets, values, same) = @survey.rows_in(number, age, states)
    (_, _, next) = @survey.rows_in(min(number + 1, block_count - 1), age, states)
    count = @batch.select(offsets, same, next)
    if count > 0 { @batch.write(count, values, number, edit cursor, edit out) }
  }

  cursor.size
}

// Takes the rows that differ, eight at a time, and returns how many there are. It also starts to
// load the masks that come `next`.
simd fn Batch.select(edit self, offsets: [u16], same: [u16], next: [u16]) -> Size {
  require offsets.size == same.size, same.size <= block_rows

  var count: Size = 0, places = [u16(0), 16, 32, 48, 64, 80, 96, 112]
  for group in 0..same.size / group_size {
    next.prefetch(group * group_size)
    (group_offsets, group_same) = (offsets.chunk(group, group_size), same.chunk(group, group_size))
    differing = masks.bitmask_x16(k => group_same[k] != all_same)
    for half in 0..2 {
      kept = u8.wrap(differing >> (8 * half))
      keep_lanes(kept, k => ~group_same[8 * half + k], edit @changed[count..count + 8])
      keep_lanes(kept, k => group_offsets[8 * half + k], edit @offsets[count + 1..count + 9])
      keep_lanes(kept, k => places[k], edit @places[count..count + 8])
      for k in 0..8 { places[k] +%= 8 * row_size }
      count += kept.count_ones()
    }
  }

  count
}

// Writes the lanes that a mask names to the start of `out`, and anything to the rest.
inline fn keep_lanes(kept: u8, lane: fn(Int) -> u16, edit out: [u16]) {
  require out.size == 8

  var lanes = [u16(0); 8], bytes = [u8(0); row_size]
  for k in 0..8 { lanes[k] = lane(k) }
  for k in 0..8 { bytes.store_le16(2 * k, lanes[k]) }
  packed = pages.shuffle(bytes, lane_picks[kept])
  for k in 0..8 { lanes[k] = packed.load_le16(2 * k) }
  out.copy_from(lanes)
}

// Pages have too few rows for a loop over each one's to be predicted. So this works out where every
// row goes, writes them all in one loop, and then fills in the heads of the pages.
simd fn Batch.write(
  edit self,
  count: Size,
  values: [u8],
  block: Size,
  edit cursor: Cursor,
  edit output: [u8],
) {
  require 0 < count <= block_rows, values.size == block_size + row_size

  // Only the first page can need a long number, so `out` starts at that number's last byte.
  var page = Int(@offsets[1]) / page_size
  skipped = block * block_pages + page - cursor.next_page
  start = cursor.size + write_leb128(skipped, edit output[cursor.size..]) - 1
  edit out = output[start..]

  @lay_out(count, out)
  for i in 0..count {
    at = Int(@positions[i])
    write_row(@changed[i], pages.row_at(values, @places[i]), edit out[at..at + max_row_bytes])
  }

  // Each page after the first ends the one before it.
  var mask_at: Int = 1, bits_before = u32(0)
  for word in 0..count.ceil_div(64) {
    var firsts = @firsts.load_le64(8 * word)
    if word == 0 { firsts &= ~u64(1) }
    if count - 64 * word < 64 { firsts &= (u64(1) << (count - 64 * word)) - 1 }
    pages.each_bit(firsts, k => {
      i = 64 * word + k
      out.store_le32(mask_at, @row_bits[i] ^ bits_before)
      bits_before = @row_bits[i]
      mask_at = Int(@positions[i]) - 4
      next_page = Int(@offsets[i + 1]) / page_size
      out[mask_at - 1] = u8(next_page - page - 1)
      page = next_page
    })
  }

  out.store_le32(mask_at, @row_bits[count] ^ bits_before)
  cursor.size = start + @positions[count - 1] + 2 + @changed[count - 1].count_ones()
  cursor.next_page = block * block_pages + page + 1
}

type Lanes = [u32; group_size]

// Sets `positions`, `firsts` and `row_bits`, and starts to load the output that comes later.
inline fn Batch.lay_out(edit self, count: Size, out: [u8]) {
  require 0 < count <= block_rows

  // The first row starts a page.
  @offsets[0] = ~@offsets[1]

  var ends = [u32(0); group_size], bits = [u32(0); group_size]
  for group in 0..(count + group_size - 1) / group_size {
    i = group * group_size
    out.prefetch(4096 + 8 * i)
    out.prefetch(4096 + 8 * i + 64)

    var heads = [u16(0); group_size], sizes = [u32(0); group_size], steps = [u32(0); group_size]
    for k in 0..group_size {
      heads[k] = if (@offsets[i + k] ^ @offsets[i + k + 1]) >= page_size { head_size } else { 0 }
    }

    @firsts.store_le16(2 * group, masks.bitmask_x16(k => heads[k] != 0))
    for k in 0..group_size { sizes[k] = u32(u16(@changed[i + k].count_ones()) + 2) }
    for k in 0..group_size { steps[k] = sizes[k] + u32(heads[k]) }

    // These can't wrap, since there are at most 4,096 steps of at most 23.
    ends = running(steps, ends, (a, b) => a +% b)
    for k in 0..group_size { @positions[i + k] = ends[k] -% sizes[k] }

    for k in 0..group_size {
      steps[k] = u32(1) << (u32(@offsets[i + k + 1]) / row_size % 32)
    }

    bits = running(steps, bits, (a, b) => a ^ b)
    for k in 0..group_size { @row_bits[i + k + 1] = bits[k] }
  }
}

// Combines each lane with all those before it, and with the last lane of `before`.
inline fn running(lanes: Lanes, before: Lanes, combine: fn(u32, u32) -> u32) -> Lanes {
  var a = [u32(0); group_size], b = [u32(0); group_size]
  for k in 0..group_size {
    a[k] = combine(lanes[k], if k >= 1 { lanes[(k + 15) & 15] } else { 0 })
  }

  for k in 0..group_size {
    b[k] = combine(a[k], if k >= 2 { a[(k + 14) & 15] } else { 0 })
  }

  for k in 0..group_size {
    a[k] = combine(b[k], if k >= 4 { b[(k + 12) & 15] } else { 0 })
  }

  for k in 0..group_size {
    b[k] = combine(a[k], if k >= 8 { a[(k + 8) & 15] } else { 0 })
  }

  for k in 0..group_size { a[k] = combine(b[k], before[15]) }
  a
}

simd fn write_full(world: [u8], edit out: [u8]) -> Size {
  var cursor = Cursor {}
  for number in 0..world.size / page_size {
    write_full_page(number, world.chunk(number, page_size), edit cursor, edit out)
  }

  cursor.size
}

type RowBytes = u16 where it <= max_row_bytes

// Every row is written, and one that's all zeros is then overwritten by the next.
inline fn write_full_page(number: Size, page: [u8], edit cursor: Cursor, edit output: [u8]) {
  require page.size == page_size

  var bytes = [u8(0); 64], changed = [u16(0); 32], sizes: [RowBytes; 32] = [0; 32]
  for line in 0..8 {
    bytes.store_le64(8 * line, masks.bitmask_x64(k => page[64 * line + k] != 0))
  }

  for row in 0..32 { changed[row] = bytes.load_le16(2 * row) }
  rows = masks.bitmask_x32(row => changed[row] != 0)
  if rows == 0 { return }
  for row in 0..32 {
    sizes[row] = if changed[row] == 0 { 0 } else { u16(changed[row].count_ones()) + 2 }
  }

  mask_at = cursor.size + write_leb128(number - cursor.next_page, edit output[cursor.size..])
  output.store_le32(mask_at, rows)
  edit out = output[mask_at + 4..][..32 * max_row_bytes]
  for line in 0..8 { out.prefetch(2048 + 64 * line) }
  var at: Size = 0
  for row in 0..32 {
    write_row(changed[row], pages.row_at(page, row * row_size), edit out[at..at + max_row_bytes])
    at += sizes[row]
  }

  cursor = Cursor { size: mask_at + 4 + at, next_page: number + 1 }
}

// std's version appends to a List, which could allocate.
inline fn write_leb128(number: Size, edit out: [u8]) -> Size {
  var left = number, last: Size = 0
  while left >= 0x80 {
    out[last] = u8.wrap(left) | 0x80
    left >>= 7
    last += 1
  }

  out[last] = u8(left)
  last + 1
}

// One shuffle packs the changed bytes, and the next row is then written over the unused ones.
inline fn write_row(changed: u16, values: Row, edit out: [u8]) {
  require out.size == max_row_bytes

  out.store_le16(0, changed)
  out[2..].copy_from(pages.shuffle(values, byte_picks[changed]))
}

// For each mask, the positions of its set bits. This takes 1 MiB, of which a game uses a small
// part, and makes a tick a tenth faster than putting the picks together from a table for each half.
const byte_picks = list_byte_picks()

// The same for a mask of 8 lanes, each of which has two bytes.
const lane_picks = list_lane_picks()

fn list_byte_picks() -> [Row; 1 << 16] {
  var halves = [u64(0); 256], all = [[u8(0); row_size]; 1 << 16]
  for mask in 0..256 {
    for bit in reverse 0..8 {
      if ((mask >> bit) & 1) == 1 { halves[mask] = (halves[mask] << 8) | u64(bit) }
    }
  }

  for mask in 0..1 << 16 {
    (low, high) = (mask & 0xff, mask >> 8)
    all[mask].store_le64(0, halves[low])
    all[mask].store_le64(low.count_ones(), halves[high] | 0x0808_0808_0808_0808)
  }

  all
}

fn list_lane_picks() -> [Row; 256] {
  var all = [[u8(0); row_size]; 256]
  for mask in 0..256 {
    for k in 0..row_size { all[mask][k] = 2 * byte_picks[mask][k / 2] + u8(k % 2) }
  }

  all
}
