// Works out which bytes of the newest state differ from each older one. A state is the one after it
// with some rows replaced, so one pass back through the ring does that for every age.

import masks
import ./pages { Row, block_pages, block_rows, block_size, page_size, row_size }
import ./ring { Depth, Frame, Ring }
import ./row_log { RowLog, entry_size }

// Rows are listed in whole groups, so that a group can be handled as a vector.
pub const group_size = 16

// The mask of a row that's the same in both states, as the rows that fill up a group are.
pub const all_same: u16 = 0xffff

// A row's position among those that are listed for its block.
type Place = u16 where it < block_rows

// Lists the rows that changed in the last `reach` ticks, by block. `starts` says where each block's
// begin, and then where they all end. For each row, `offsets` says where it starts in its block,
// and `values` has its newest bytes. For each block and then each age from 1 to `reach`, `same` has
// a mask for each row, with a bit for each byte that's as it was then.
//
// `values` and `same` have a block's worth to spare, so that no index into a block needs a guard.
pub type Survey {
  pub readonly reach: Size,
  starts: List<Size>,
  offsets: List<u16>,
  values: List<u8>,
  same: List<u16>,
  places: Box<[Place; block_rows]>,
}

pub fn Survey.new(world_size: Size, depth: Depth) -> Survey {
  row_count = 32 * pages.count_for(world_size)
  Survey {
    reach: 0,
    starts: List<Size>.filled(pages.blocks_for(world_size) + 1, 0),
    offsets: List.filled(row_count, u16(0)),
    values: List.filled((row_count + block_rows + 1) * row_size, u8(0)),
    same: List.filled((depth - 1) * row_count + block_rows, u16(0)),
    places: Box.of([0; block_rows]),
  }
}

pub fn Survey.clear(edit self) { @reach = 0 }

pub inline fn Survey.offsets_in(self, block: Size) -> [u16] {
  @offsets[@starts[block]..@starts[block + 1]]
}

// A row can be read from here at any u16.
pub inline fn Survey.values_in(self, block: Size) -> [u8] {
  @values[@starts[block] * row_size..][..block_size + row_size]
}

pub inline fn Survey.same_in(self, block: Size, age: Size) -> [u16] {
  @same[@reach * @starts[block]..].chunk(age - 1, @starts[block + 1] - @starts[block])
}

pub simd fn Survey.cover(edit self, states: Ring, reach: Size) {
  require 1 <= reach < states.size

  @reach = reach
  frames = states.frames[..reach]
  for number in 0..@starts.size - 1 {
    start = @starts[number]
    block = states.newest.chunk_up_to(number, block_size)
    listed = list_changed_rows(frames, number, block, edit @offsets[start..])
    count = listed.round_up(group_size)
    @starts[number + 1] = start + count
    if count == 0 { continue }

    edit values = @values[start * row_size..][..block_size]
    for place, offset in @offsets[start..start + listed] {
      @places[offset / row_size] = u16(place)
      values.chunk(place, row_size).copy_from(pages.row_at(block, offset))
    }

    edit same = @same[reach * start..]
    same[..count].fill(all_same)
    for age in 0..reach {
      if age > 0 { same.copy_items((age - 1) * count, age * count, count) }
      next = states.rows.entries_in(min(age + 1, reach - 1), number)
      compare(
        states.rows.entries_in(age, number),
        next,
        @places,
        values,
        edit same[age * count..][..block_rows],
      )
    }
  }
}

// Returns how many of a block's rows changed in any of the frames, and starts to load them.
simd fn list_changed_rows(frames: [Frame], number: Size, block: [u8], edit offsets: [u16]) -> Size {
  var changed = [u32(0); block_pages], count: Size = 0
  for frame in frames {
    own_rows = frame.own_rows.chunk(number, block_pages)
    for index in 0..block_pages { changed[index] |= own_rows[index] }
  }

  pages.each_row_in(
    index => changed[index],
    offset => {
      block.prefetch(offset)
      offsets[count] = u16(offset)
      count += 1
    },
  )

  count
}

// Compares a frame's rows with the newest ones. The frames are seldom in the cache, so this also
// starts to load the entries that come `next`.
simd fn compare(
  entries: [u8],
  next: [u8],
  places: [Place; block_rows],
  values: [u8],
  edit same: [u16],
) {
  require values.size == block_size, same.size == block_rows

  var at: Size = 0
  while at <= entries.size - entry_size {
    next.prefetch(at)
    place = Int(places[entries.load_le16(at) / row_size])
    (before, after) = (pages.row_at(entries, at + 2), pages.row_at(values, place * row_size))
    same[place] = masks.bitmask_x16(k => before[k] == after[k])
    at += entry_size
  }
}
