// Writes the differences between two of a ring's states. For each page that differs, in order:
//
//   LEB128    how many pages were skipped since the last one, or since the start
//   4 bytes   a bit for each of its 32 rows, set if the row differs
//   and for each of those rows:
//     2 bytes   a bit for each of its 16 bytes, set if the byte differs
//     the rest  the new values of those bytes
//
// Masks are little-endian, lowest bit first. A full state is its differences from all zeros.

part proofs/encode

import leb128
import masks
import ./difference { Difference, is_copy_of, row_bytes, row_of }
import ./format { ones_below }
import ./pages { Row, block_pages, block_rows, block_size, page_size, rank, row_size }
import ./ring { Depth, Ring }
import ./survey { Survey, all_same, group_size }

const max_row_bytes = 2 + row_size
const max_page_bytes = leb128.max_size + 4 + 32 * max_row_bytes

// What comes before a page's rows, if it skips fewer than 128 pages, as it must within a block.
const head_size = 5

// The room that `write_differences` needs, whatever the two states are.
pub fn max_size(world_size: Size) -> Size { pages.count_for(world_size) * max_page_bytes }

// The survey is made when it's first needed in a tick, and has to be made again if it doesn't reach
// far enough. So `likely_reach` goes a little past the oldest age that the last tick asked for.
pub type Encoder { survey: Survey, oldest_asked: Size, likely_reach: Size, batch: Box<Batch> }

// The rows of one block that differ. For each, `places` says where its newest bytes are in the
// survey, and `changed` which of them differ. `positions` says where it goes, and a bit of `firsts`
// whether it's the first of its page. `offsets` and `row_bits` have the i-th row at i + 1. The
// latter is the XOR of the RowMask bits of all the rows so far.
type Batch {
  places: [u16; batch_size] = [0; batch_size],
  changed: [u16; batch_size] = [0; batch_size],
  positions: [u32; batch_size] = [0; batch_size],
  firsts: [u8; batch_size / 8] = [0; batch_size / 8],
  offsets: [u16; batch_size] = [0; batch_size],
  row_bits: [u32; batch_size] = [0; batch_size],
}

const batch_size = block_rows + 64

// How far an update has got: its size, and the page after the last one that it has.
type Cursor { size: Size = 0, next_page: Size = 0 }

pub fn Encoder.new(world_size: Size, depth: Depth) -> Encoder {
  Encoder {
    survey: Survey.new(world_size, depth),
    oldest_asked: 0,
    likely_reach: 0,
    batch: Box.of(Batch {}),
  }
}

// Has to be called whenever the ring has a new state.
pub fn Encoder.start_tick(edit self) {
  @survey.clear()
  @likely_reach = @oldest_asked + @oldest_asked / 4 + 2
  @oldest_asked = 0
}

// Writes what turns the state of age `since`, or zeros if that's none, into the newest state.
// Returns how many bytes that took. The bytes of `out` after those may be overwritten too.
pub fn Encoder.write_differences(edit self, states: Ring, since: Size?, edit out: [u8]) -> Size {
  require states.size > 0 and (since else 0) < states.size
  require out.size >= max_size(states.world_size)
  proved require states.is_sound()

  change: ProofOnly<Difference> = proof_only(states.change_since(since))
  age = since else return write_full(states.newest, edit out, change)
  if age == 0 { return 0 }

  @oldest_asked = max(@oldest_asked, age)
  if age > @survey.reach {
    reach = max(age, max(@likely_reach, 2 * @survey.reach))
    @survey.cover(states, min(reach, states.size - 1))
  }

  var cursor = Cursor {}
  block_count = pages.blocks_for(states.world_size)
  for number in 0..block_count {
    (offsets, values, same) = @survey.rows_in(number, age, states)
    (_, _, next) = @survey.rows_in(min(number + 1, block_count - 1), age, states)
    count = @batch.select(offsets, same, next)
    if count > 0 { @batch.write(count, values, number, edit cursor, edit out) }
  }

  cursor.size
}

// Takes the rows that differ, eight at a time, and returns how many there are. It also starts to
// load the masks that come `next`.
simd fn Batch.select(edit self, offsets: [u16], same: [u16], next: [u16]) -> Size {
  require offsets.size == same.size, same.size <= block_rows

  var count: Size = 0, places = [u16(0), 16, 32, 48, 64, 80, 96, 112]
  for group in 0..same.size / group_size {
    next.prefetch(group * group_size)
    (group_offsets, group_same) = (offsets.chunk(group, group_size), same.chunk(group, group_size))
    differing = masks.bitmask_x16(k => group_same[k] != all_same)
    for half in 0..2 {
      kept = u8.wrap(differing >> (8 * half))
      keep_lanes(kept, k => ~group_same[8 * half + k], edit @changed[count..count + 8])
      keep_lanes(kept, k => group_offsets[8 * half + k], edit @offsets[count + 1..count + 9])
      keep_lanes(kept, k => places[k], edit @places[count..count + 8])
      for k in 0..8 { places[k] +%= 8 * row_size }
      count += kept.count_ones()
    }
  }

  count
}

// Writes the lanes that a mask names to the start of `out`, and anything to the rest.
inline fn keep_lanes(kept: u8, lane: fn(Int) -> u16, edit out: [u16]) {
  require out.size == 8

  var lanes = [u16(0); 8], bytes = [u8(0); row_size]
  for k in 0..8 { lanes[k] = lane(k) }
  for k in 0..8 { bytes.store_le16(2 * k, lanes[k]) }
  packed = pages.shuffle(bytes, lane_picks[kept])
  for k in 0..8 { lanes[k] = packed.load_le16(2 * k) }
  out.copy_from(lanes)
}

// Pages have too few rows for a loop over each one's to be predicted. So this works out where every
// row goes, writes them all in one loop, and then fills in the heads of the pages.
simd fn Batch.write(
  edit self,
  count: Size,
  values: [u8],
  block: Size,
  edit cursor: Cursor,
  edit output: [u8],
) {
  require 0 < count <= block_rows, values.size == block_size + row_size

  // Only the first page can need a long number, so `out` starts at that number's last byte.
  var page = Int(@offsets[1]) / page_size
  skipped = block * block_pages + page - cursor.next_page
  start = write_leb128(skipped, edit output, cursor.size) - 1
  edit out = output[start..]

  @lay_out(count, out)
  for i in 0..count {
    at = Int(@positions[i])
    write_row(@changed[i], pages.row_at(values, @places[i]), edit out, at)
  }

  // Each page after the first ends the one before it.
  var mask_at: Int = 1, bits_before = u32(0)
  for word in 0..count.ceil_div(64) {
    var firsts = @firsts.load_le64(8 * word)
    if word == 0 { firsts &= ~u64(1) }
    if count - 64 * word < 64 { firsts &= (u64(1) << (count - 64 * word)) - 1 }
    pages.each_bit(firsts, k => {
      i = 64 * word + k
      out.store_le32(mask_at, @row_bits[i] ^ bits_before)
      bits_before = @row_bits[i]
      mask_at = Int(@positions[i]) - 4
      next_page = Int(@offsets[i + 1]) / page_size
      out[mask_at - 1] = u8(next_page - page - 1)
      page = next_page
    })
  }

  out.store_le32(mask_at, @row_bits[count] ^ bits_before)
  cursor.size = start + @positions[count - 1] + 2 + @changed[count - 1].count_ones()
  cursor.next_page = block * block_pages + page + 1
}

type Lanes = [u32; group_size]

// Sets `positions`, `firsts` and `row_bits`, and starts to load the output that comes later.
inline fn Batch.lay_out(edit self, count: Size, out: [u8]) {
  require 0 < count <= block_rows

  // The first row starts a page.
  @offsets[0] = ~@offsets[1]

  var ends = [u32(0); group_size], bits = [u32(0); group_size]
  for group in 0..(count + group_size - 1) / group_size {
    i = group * group_size
    out.prefetch(4096 + 8 * i)
    out.prefetch(4096 + 8 * i + 64)

    var heads = [u16(0); group_size], sizes = [u32(0); group_size], steps = [u32(0); group_size]
    for k in 0..group_size {
      heads[k] = if (@offsets[i + k] ^ @offsets[i + k + 1]) >= page_size { head_size } else { 0 }
    }

    @firsts.store_le16(2 * group, masks.bitmask_x16(k => heads[k] != 0))
    for k in 0..group_size { sizes[k] = u32(u16(@changed[i + k].count_ones()) + 2) }
    for k in 0..group_size { steps[k] = sizes[k] + u32(heads[k]) }

    // These can't wrap, since there are at most 4,096 steps of at most 23.
    ends = running(steps, ends, (a, b) => a +% b)
    for k in 0..group_size { @positions[i + k] = ends[k] -% sizes[k] }

    for k in 0..group_size {
      steps[k] = u32(1) << (u32(@offsets[i + k + 1]) / row_size % 32)
    }

    bits = running(steps, bits, (a, b) => a ^ b)
    for k in 0..group_size { @row_bits[i + k + 1] = bits[k] }
  }
}

// Combines each lane with all those before it, and with the last lane of `before`.
inline fn running(lanes: Lanes, before: Lanes, combine: fn(u32, u32) -> u32) -> Lanes {
  var a = [u32(0); group_size], b = [u32(0); group_size]
  for k in 0..group_size {
    a[k] = combine(lanes[k], if k >= 1 { lanes[(k + 15) & 15] } else { 0 })
  }

  for k in 0..group_size {
    b[k] = combine(a[k], if k >= 2 { a[(k + 14) & 15] } else { 0 })
  }

  for k in 0..group_size {
    a[k] = combine(b[k], if k >= 4 { b[(k + 12) & 15] } else { 0 })
  }

  for k in 0..group_size {
    b[k] = combine(a[k], if k >= 8 { a[(k + 8) & 15] } else { 0 })
  }

  for k in 0..group_size { a[k] = combine(b[k], before[15]) }
  a
}

simd fn write_full(world: [u8], edit out: [u8], change: ProofOnly<Difference>) -> Size {
  proved require is_copy_of(world, change.after, 0), world.size == change.page_count() * page_size
  proved require starts_from_zeros(change), out.size >= change.page_count() * max_page_bytes
  claim never panics
  claim terminates
  claim result <= out.size and out[..result] == change.bytes()

  var cursor = Cursor {}
  for number in 0..world.size / page_size {
    invariant cursor.has_reached(change, number, out)

    write_full_page(number, world.chunk(number, page_size), edit cursor, edit out, change)
  }

  cursor.size
}

type RowBytes = u16 where it <= max_row_bytes

inline fn write_full_page(
  number: Size,
  page: [u8],
  edit cursor: Cursor,
  edit output: [u8],
  change: ProofOnly<Difference>,
) {
  require page.size == page_size
  proved require number < change.page_count(), is_copy_of(page, change.after, number * page_size)
  proved require starts_from_zeros(change), output.size >= change.page_count() * max_page_bytes
  proved require cursor.has_reached(change, number, output)
  claim never panics
  claim terminates
  claim cursor.has_reached(change, number + 1, output)

  changed = nonzero_bytes(page)
  rows = masks.bitmask_x32(row => changed[row] != 0)
  proof nonzero_bytes_differ(change, number, page, changed, rows)
  if rows == 0 {
    proof difference.page_is_skipped(change, number)
    return
  }

  proof difference.head_is_placed(change, number)
  mask_at = write_leb128(number - cursor.next_page, edit output, cursor.size)
  proof both_have(
    output,
    change.bytes(),
    difference.number_bytes(number - cursor.next_page),
    cursor.size,
  )
  write_mask(rows, edit output, mask_at)
  proof both_have(output, change.bytes(), rows.le_bytes(), mask_at)
  start = mask_at + 4
  size = write_full_rows(
    page,
    changed,
    edit output[start..start + 32 * max_row_bytes],
    change,
    proof_only(number),
  )
  proof difference.body_is_placed(change, 32 * number + 31)
  cursor = Cursor { size: start + size, next_page: number + 1 }
}

// A mask for each of a page's rows.
inline fn nonzero_bytes(page: [u8]) -> [u16; 32] {
  require page.size == page_size
  claim never panics
  claim every row in 0..32 {
    every k in 0..row_size { has_bit(result[row], k) == (page[row * row_size + k] != 0) }
  }

  var bytes = [u8(0); 64], changed = [u16(0); 32]
  for line in 0..8 {
    invariant every i in 0..64 * line {
      has_bit(bytes.load_le64(i / 64 * 8), i % 64) == (page[i] != 0)
    }

    mask = masks.bitmask_x64(k => page[64 * line + k] != 0)
    spec was = bytes
    bytes.store_le64(8 * line, mask)
    prove every earlier in 0..line { bytes.load_le64(earlier * 8) == was.load_le64(earlier * 8) }
  }

  for row in 0..32 { changed[row] = bytes.load_le16(2 * row) }
  prove every row in 0..32 {
    every k in 0..row_size { has_bit(changed[row], k) == (page[row * row_size + k] != 0) }
  } by {
    quarter_has_bit(bytes, row, k)
    prove has_bit(bytes.load_le64((row * row_size + k) / 64 * 8), (row * row_size + k) % 64)
      == (page[row * row_size + k] != 0)
  }

  changed
}

// Every row is written, and one that's all zeros is then overwritten by the next. Returns their
// size.
inline fn write_full_rows(
  page: [u8],
  changed: [u16; 32],
  edit out: [u8],
  change: ProofOnly<Difference>,
  number: ProofOnly<Size>,
) -> Size {
  require page.size == page_size, out.size == 32 * max_row_bytes
  spec start = change.start_of(32 * number)
  proved require number < change.page_count(), is_copy_of(page, change.after, number * page_size)
  proved require every row in 0..32 { changed[row] == change.changed(32 * number + row) }
  claim never panics
  claim result <= out.size and start + result == change.size_before(32 * number + 32)
  claim is_copy_of(out[..result], change.bytes(), start)

  var sizes: [RowBytes; 32] = [0; 32]
  for row in 0..32 {
    invariant every done in 0..row { sizes[done] == change.body(32 * number + done).size }

    sizes[row] = if changed[row] == 0 { 0 } else { u16(changed[row].count_ones()) + 2 }
  }

  for line in 0..8 { out.prefetch(2048 + 64 * line) }
  var at: Size = 0
  for row in 0..32 {
    invariant at <= row * max_row_bytes
    invariant start + at
      == if row < 32 {
        change.start_of(32 * number + row)
      } else {
        change.size_before(32 * number + 32)
      }

    invariant every i in 0..at { out[i] == format.byte_at(change.bytes(), start + i) }

    values = pages.row_at(page, row * row_size)
    prove values == change.values(32 * number + row)
    write_row(changed[row], values, edit out, at)
    proof body_is_written(change, 32 * number + row, out, at)
    at += sizes[row]
  }

  at
}

// Returns where the number ends. std's version appends to a List, which could allocate.
inline fn write_leb128(number: Size, edit out: [u8], start: Size) -> Size {
  spec bytes = difference.number_bytes(number)
  proved require start + bytes.size <= out.size
  claim never panics
  claim terminates
  claim result == start + bytes.size
    and appears_at(out, bytes, start)
    and agree(out, old out, 0, start)

  var left = number, at = start
  while left >= 0x80 {
    invariant start <= at < start + bytes.size and bytes[at - start..] == leb128.encoding(left)
    invariant every i in 0..at {
      out[i] == if i < start { (old out)[i] } else { bytes[i - start] }
    }

    prove leb128.encoding(left) == [u8.wrap(left) | 0x80] + leb128.encoding(left >> 7)
    out[at] = u8.wrap(left) | 0x80
    left >>= 7
    at += 1
  }

  out[at] = u8(left)
  at + 1
}

inline fn write_mask(rows: pages.RowMask, edit out: [u8], at: Size) {
  claim appears_at(out, rows.le_bytes(), at)
    and agree(out, old out, 0, at)
    and agree(out, old out, at + 4, out.size)

  out.store_le32(at, rows)
}

// One shuffle packs the changed bytes, and the next row is then written over the unused ones.
inline fn write_row(changed: u16, values: Row, edit output: [u8], at: Size) {
  claim appears_at(output, row_bytes(changed, values), at) and agree(output, old output, 0, at)

  edit out = output[at..at + max_row_bytes]
  packed = pages.shuffle(values, byte_picks[changed])
  out.store_le16(0, changed)
  out[2..].copy_from(packed)
  prove every k in 0..row_size {
    if has_bit(changed, k) {
      format.byte_at(output, at + 2 + ones_below(changed, k)) == values[k]
    }
  } by {
    bit_is_picked(byte_picks, changed, k)
  }

  proof difference.row_appears(output, at, changed, values)
}

// For each mask, the positions of its set bits. This takes 1 MiB, of which a game uses a small
// part, and makes a tick a tenth faster than putting the picks together from a table for each half.
const byte_picks: BytePicks = list_byte_picks()

// The build checks this of every mask.
type BytePicks = [Row; 1 << 16]
  where every mask in 0..1 << 16 { are_picks_for(u16(mask), it[mask]) }

fn are_picks_for(mask: u16, picks: Row) -> Bool {
  every k in 0..row_size {
    ((mask >> k) & 1) == 0 or picks.get(mask.count_ones() - (mask >> k).count_ones()) == u8(k)
  }
}

// The same for a mask of 8 lanes, each of which has two bytes.
const lane_picks = list_lane_picks()

fn list_byte_picks() -> [Row; 1 << 16] {
  var halves = [u64(0); 256], all = [[u8(0); row_size]; 1 << 16]
  for mask in 0..256 {
    for bit in reverse 0..8 {
      if ((mask >> bit) & 1) == 1 { halves[mask] = (halves[mask] << 8) | u64(bit) }
    }
  }

  for mask in 0..1 << 16 {
    (low, high) = (mask & 0xff, mask >> 8)
    all[mask].store_le64(0, halves[low])
    all[mask].store_le64(low.count_ones(), halves[high] | 0x0808_0808_0808_0808)
  }

  all
}

fn list_lane_picks() -> [Row; 256] {
  var all = [[u8(0); row_size]; 256]
  for mask in 0..256 {
    for k in 0..row_size { all[mask][k] = 2 * byte_picks[mask][k / 2] + u8(k % 2) }
  }

  all
}
