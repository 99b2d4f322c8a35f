// The states that a player has applied, by age, which is 0 for the newest. Only two are whole: the
// newest, and the *base*, which the last update started from. Flipping rows leads to the others.

import ./decode { Patch }
import ./pages { RowMask, block_pages, block_size, page_size, row_size }
import ./ring { Depth, Tick }
import ./row_log { RowLog }

// For each age, `flips` has the XOR of that state and the one before it, so it leads either way. If
// `knows_stale`, `stale` has each row in which the two whole states differ. Those are padded to
// whole pages.
//
// A player who gets nothing but full states has no use for a base. `base_unused` counts the states
// since it was last needed, and when that passes the depth, `base_age` becomes none.
pub type Timeline {
  world_size: Size,
  size: Size,
  ticks: List<Tick>,
  flips: RowLog,
  newest: List<u8>,
  base: List<u8>,
  base_age: Size?,
  base_unused: Size,
  stale: List<RowMask>,
  knows_stale: Bool,
  patches: List<Patch>,
} where size <= ticks.size, world_size <= newest.size

pub fn Timeline.new(world_size: Size, depth: Depth) -> Timeline {
  claim result.held().is_empty()

  padded_size = pages.count_for(world_size) * page_size
  Timeline {
    world_size,
    size: 0,
    ticks: List<Tick>.filled(depth, 0),
    flips: RowLog.new(world_size, depth),
    newest: List.filled(padded_size, u8(0)),
    base: List.filled(padded_size, u8(0)),
    base_age: none,
    base_unused: 0,
    stale: List.filled(pages.blocks_for(world_size) * block_pages, u32(0)),
    knows_stale: false,
    patches: decode.new_patches(world_size),
  }
}

// The ticks that are held, newest first.
pub fn Timeline.held(self) -> [Tick] { @ticks[..@size] }

pub fn Timeline.world(self) -> [u8] { @newest[..@world_size] }

// Changes the world to what an update makes of the state of age `since`, or of zeros if that's
// none. Returns false if the update is malformed. Either `keep` or `take_back` has to come next.
pub fn Timeline.try_out(edit self, update: [u8], since: Size?) -> Bool {
  age = since else {
    @knows_stale = false
    return decode.apply_full(update, @world_size, @size > 0, edit @newest, edit @flips)
  }

  @move_base_to(age)
  @base_unused = 0
  if not @knows_stale { find_stale(@base, @newest, edit @stale) }
  @knows_stale = true
  decode.apply_since(
    update,
    @world_size,
    @base,
    edit @stale,
    edit @patches,
    edit @newest,
    edit @flips,
  )
}

pub fn Timeline.take_back(edit self) {
  @knows_stale = false
  if @size == 0 { @newest.fill(0) } else { flip(@flips, 0, edit @newest) }
  @flips.drop_newest_list()
}

// Adds the state that was tried out, in place of the oldest if there's no more room.
pub fn Timeline.keep(edit self, tick: Tick) {
  if @base_unused > @ticks.size { @base_age = none }
  if @base_age is some(age) {
    // If the base was the state that's dropped, it moves to the next.
    @base_age = age + 1
    @move_base_to(min(age + 1, @ticks.size - 1))
    @base_unused += 1
  }

  @size = min(@size + 1, @ticks.size)
  @ticks.rotate_right(1)
  @ticks[0] = tick
}

// A player's starting point usually moves forward by one state on each tick.
fn Timeline.move_base_to(edit self, age: Size) {
  from = @base_age else {
    @base.copy_from(@newest)
    0
  }

  for step in min(age, from)..max(age, from) {
    if @knows_stale {
      flip_and_compare(@flips, step, edit @base, @newest, edit @stale)
    } else {
      flip(@flips, step, edit @base)
    }
  }

  @base_age = age
}

simd fn flip(log: RowLog, age: Size, edit world: [u8]) {
  for number in 0..log.block_count {
    edit block = world.chunk_up_to(number, block_size)
    log.each_in(age, number, (offset, flips) => {
      block[offset..offset + row_size].copy_from(pages.xor(flips, pages.row_at(block, offset)))
    })
  }
}

simd fn find_stale(base: [u8], newest: [u8], edit stale: [RowMask]) {
  for number in 0..base.size / page_size {
    stale[number] =
      pages.differing_rows(base.chunk(number, page_size), newest.chunk(number, page_size))
  }
}

// Only a row that's flipped can become stale, or stop being so.
simd fn flip_and_compare(
  log: RowLog,
  age: Size,
  edit base: [u8],
  newest: [u8],
  edit stale: [RowMask],
) {
  for number in 0..log.block_count {
    edit block = base.chunk_up_to(number, block_size)
    other = newest[number * block_size..][..block.size]
    edit rows = stale.chunk(number, block_pages)
    log.each_in(age, number, (offset, flips) => {
      row = pages.xor(flips, pages.row_at(block, offset))
      block[offset..offset + row_size].copy_from(row)
      is_same = pages.is_same_row(row, pages.row_at(other, offset))
      bit = u32(1) << (offset / row_size % 32)
      edit mask = rows[offset / page_size]
      mask = (mask | bit) ^ (bit * u32(Int(is_same)))
    })
  }
}
