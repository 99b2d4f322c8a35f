// Writes the differences between two of a ring's states. For each page that differs, in order:
//
//   LEB128    how many pages were skipped since the last one, or since the start
//   4 bytes   a bit for each of its 32 rows, set if the row differs
//   and for each of those rows:
//     2 bytes   a bit for each of its 16 bytes, set if the byte differs
//     the rest  the new values of those bytes
//
// Masks are little-endian, lowest bit first. A full state is its differences from all zeros.

part encode_batch, encode_full, encode_tables, proofs/encode, proofs/encode_batch

import leb128
import masks
import ./difference { Difference, is_copy_of, row_bytes, row_of }
import ./format { ones_below }
import ./pages { Row, block_pages, block_rows, block_size, page_size, rank, row_size }
import ./ring { Depth, Ring }
import ./survey { Survey, all_same, group_size }

const max_row_bytes = 2 + row_size

// The most that a page can take, however long its number is.
const max_page_bytes = leb128.max_size + 4 + 32 * max_row_bytes

// The room that `write_differences` needs, whatever the two states are.
pub fn max_size(world_size: Size) -> Int { pages.count_for(world_size) * max_page_bytes }

// The survey is made when it's first needed in a tick, and has to be made again if it doesn't reach
// far enough. So `likely_reach` goes a little past the oldest age that the last tick asked for.
pub type Encoder { survey: Survey, oldest_asked: Size, likely_reach: Size, batch: Box<Batch> }

// How far an update has got: its size, and the page after the last one that it has.
type Cursor { size: Size = 0, next_page: Size = 0 }

pub fn Encoder.new(world_size: Size, depth: Depth) -> Encoder {
  claim result.has_room_for(world_size, depth) and result.is_blank()

  Encoder {
    survey: Survey.new(world_size, depth),
    oldest_asked: 0,
    likely_reach: 0,
    batch: Box.of(Batch {}),
  }
}

pub spec fn Encoder.has_room_for(self, world_size: Size, depth: Int) -> Bool {
  @survey.has_room_for(world_size, depth) and @oldest_asked < depth
}

pub spec fn Encoder.is_blank(self) -> Bool { @survey.reach == 0 }

// Whatever it has worked out is true of those states.
pub spec fn Encoder.is_for(self, states: Ring) -> Bool {
  @has_room_for(states.world_size, states.depth()) and @survey.is_of(states.worlds)
}

// Has to be called whenever the ring has a new state.
pub fn Encoder.start_tick(edit self) {
  claim @is_blank()

  @survey.clear()
  @likely_reach = @oldest_asked + @oldest_asked / 4 + 2
  @oldest_asked = 0
}

// Has to be called in place of that when the ring starts again.
pub fn Encoder.restart(edit self) {
  claim @is_blank()

  @survey.clear()
  @likely_reach = 0
  @oldest_asked = 0
}

// Writes what turns the state of age `since`, or zeros if that's none, into the newest state.
// Returns how many bytes that took. The bytes of `out` after those may be overwritten too.
pub fn Encoder.write_differences(edit self, states: Ring, since: Size?, edit out: [u8]) -> Size {
  require states.size > 0 and (since else 0) < states.size
  require out.size >= max_size(states.world_size)
  proved require states.is_sound(), @is_for(states)
  claim never panics
  claim terminates
  claim @is_for(states)
  claim result <= max_size(states.world_size)
    and out[..result] == states.change_since(since).bytes()

  change: ProofOnly<Difference> = proof_only(states.change_since(since))
  age = since else return write_full(states.newest, edit out, change)
  if age == 0 {
    proof nothing_differs(change, change.page_count())
    return 0
  }

  @oldest_asked = max(@oldest_asked, age)
  if age > @survey.reach {
    reach = max(age, max(@likely_reach, 2 * @survey.reach))
    @survey.cover(states, min(reach, states.size - 1))
  }

  var cursor = Cursor {}
  block_count = pages.blocks_for(states.world_size)
  for number in 0..block_count {
    (offsets, values, same) = @survey.rows_in(number, age, states)
    (_, _, next) = @survey.rows_in(min(number + 1, block_count - 1), age, states)
    count = @batch.select(offsets, same, next)
    spec listed = survey.Listing { worlds: states.worlds, reach: @survey.reach, number }.marks()
    proof differing_rows_are_taken(@batch, count, offsets, values, same, listed, change, number)
    if count > 0 {
      @batch.write(count, values, number, edit cursor, edit out, change)
    } else {
      proof block_is_skipped(change, number)
    }
  }

  cursor.size
}

// Returns where the number ends. std's version appends to a List, which could allocate.
inline fn write_leb128(number: Size, edit out: [u8], start: Size) -> Size {
  spec bytes = difference.number_bytes(number)
  proved require start + bytes.size <= out.size
  claim never panics
  claim terminates
  claim result == start + bytes.size
    and appears_at(out, bytes, start)
    and agree(out, old out, 0, start)

  var left = number, at = start
  while left >= 0x80 {
    invariant start <= at < start + bytes.size and bytes[at - start..] == leb128.encoding(left)
    invariant every i in 0..at {
      out[i] == if i < start { (old out)[i] } else { bytes[i - start] }
    }

    prove leb128.encoding(left) == [u8.wrap(left) | 0x80] + leb128.encoding(left >> 7)
    out[at] = u8.wrap(left) | 0x80
    left >>= 7
    at += 1
  }

  out[at] = u8(left)
  at + 1
}

inline fn write_mask(rows: pages.RowMask, edit out: [u8], at: Size) {
  claim appears_at(out, rows.le_bytes(), at)
    and agree(out, old out, 0, at)
    and agree(out, old out, at + 4, out.size)

  out.store_le32(at, rows)
}

// One shuffle packs the changed bytes, and the next row is then written over the unused ones.
inline fn write_row(changed: u16, values: Row, edit output: [u8], at: Size) {
  claim appears_at(output, row_bytes(changed, values), at) and agree(output, old output, 0, at)

  edit out = output[at..at + max_row_bytes]
  packed = pages.shuffle(values, byte_picks[changed])
  out.store_le16(0, changed)
  out[2..].copy_from(packed)
  prove every k in 0..row_size {
    if has_bit(changed, k) {
      format.byte_at(output, at + 2 + ones_below(changed, k)) == values[k]
    }
  } by {
    bit_is_picked(byte_picks, changed, k)
  }

  proof difference.row_appears(output, at, changed, values)
}
