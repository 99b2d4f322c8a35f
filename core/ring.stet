// The last few states of a world. Each is a list of pages, and shares those that didn't change with
// the one before it. A state is found by its age, which is 0 for the newest.

import ./pages { Pool, RowMask, Slot, page_size }

pub type Tick = Int where it >= 0
pub type Depth = Size where it >= 2

pub const default_depth: Depth = 32

// How many pages have their masks merged at a time, on the stack.
const batch_size = 256

// Old pages are scattered over the pool and seldom in the cache, so they're fetched this far ahead.
const prefetch_distance = 6

// `changed_rows` says how each page differs from the state before. Where it's 0, the two states
// have the same slot, and elsewhere this state brought in a new one.
type Frame { slots: List<Slot>, changed_rows: List<RowMask> }

// `ticks` and `frames` are indexed by age, and only the first `size` of each are in use.
pub type Ring {
  pub readonly world_size: Size,
  pub readonly size: Size,
  ticks: List<Tick>,
  frames: List<Frame>,
  pool: Pool,
} where size <= ticks.size

// Sets aside enough for every page to change on every tick.
pub fn Ring.new(world_size: Size, depth: Depth) -> Ring {
  page_count = pages.count_for(world_size)
  blank_frame = Frame {
    slots: List.filled(page_count, pages.blank),
    changed_rows: List.filled(page_count, u32(0)),
  }

  Ring {
    world_size,
    size: 0,
    ticks: List<Tick>.filled(depth, 0),
    frames: List.filled(depth, blank_frame),
    pool: Pool.new(depth * page_count),
  }
}

// The ticks that are held, newest first.
pub fn Ring.held(self) -> [Tick] { @ticks[..@size] }

pub fn Ring.depth(self) -> Size { @ticks.size }

pub fn Ring.stored_pages(self) -> Int { @pool.size() }

// Adds a state, in place of the oldest if the ring is full.
pub fn Ring.record(edit self, tick: Tick, world: [u8]) {
  require world.size == @world_size
  require @size == 0 or tick > @ticks[0]

  if @size == @depth() {
    free_replaced_pages(edit @pool, @frames[@size - 1], @frames[@size - 2])
  } else {
    @size += 1
  }

  @ticks.rotate_right(1)
  @ticks[0] = tick

  // Frames start out blank, so the first state is compared with zeros.
  @frames.rotate_right(1)
  store_changed_pages(edit @pool, world, @frames[1], edit @frames[0])
}

// A page is shared by one unbroken run of states, so it needs no reference count. If the second
// oldest state replaced it, then only the oldest has it.
fn free_replaced_pages(edit pool: Pool, oldest: Frame, next: Frame) {
  for number, rows in next.changed_rows {
    if rows != 0 { pool.free(oldest.slots[number]) }
  }
}

simd fn store_changed_pages(edit pool: Pool, world: [u8], previous: Frame, edit frame: Frame) {
  whole_pages = world.size / page_size
  for number in 0..whole_pages {
    store_if_changed(edit pool, number, world.chunk(number, page_size), previous, edit frame)
  }

  rest = world[whole_pages * page_size..]
  if not rest.is_empty() {
    var padded = [u8(0); page_size]
    padded[..rest.size].copy_from(rest)
    store_if_changed(edit pool, whole_pages, padded, previous, edit frame)
  }
}

inline fn store_if_changed(
  edit pool: Pool,
  number: Size,
  page: [u8],
  previous: Frame,
  edit frame: Frame,
) {
  slot = previous.slots[number]
  rows = pages.differing_rows(pool.page(slot), page)
  frame.changed_rows[number] = rows
  frame.slots[number] = if rows == 0 { slot } else { pool.add(page) }
}

// Writes out the state of the given age.
pub fn Ring.copy_to(self, age: Size, edit world: [u8]) {
  require age < @size, world.size == @world_size

  for number, slot in @frames[age].slots {
    edit part = world.chunk_up_to(number, page_size)
    part.copy_from(@pool.page(slot)[..part.size])
  }
}

// Visits each page of the newest state that may differ from the state of the given age, or from
// zeros if that's none. `visit` gets the page's number, the rows that may differ, and the page as
// it was and as it is. The rows come from what `record` noted, so no page is read to find them.
pub inline fn Ring.each_changed_page(self, since: Size?, visit: fn(Size, RowMask, [u8], [u8])) {
  newest = @frames[0].slots
  for first in 0..newest.size by batch_size {
    var batch = [u32(0); batch_size]
    count = min(batch_size, newest.size - first)
    @mark_changed_rows(since, first, edit batch[..count])
    for i in 0..count {
      if batch[i] == 0 { continue }
      number = first + i
      if i + prefetch_distance < count {
        @pool.prefetch(@slot_at(since, number + prefetch_distance), batch[i + prefetch_distance])
      }

      visit(number, batch[i], @pool.page(@slot_at(since, number)), @pool.page(newest[number]))
    }
  }
}

inline fn Ring.slot_at(self, age: Size?, number: Size) -> Slot {
  if age is some(held) { @frames[held].slots[number] } else { pages.blank }
}

// `rows` has a mask for each page from `first` on.
inline fn Ring.mark_changed_rows(self, since: Size?, first: Size, edit rows: [RowMask]) {
  if since is some(age) {
    for frame in @frames[..age] {
      changed = frame.changed_rows[first..first + rows.size]
      for i in 0..rows.size { rows[i] |= changed[i] }
    }
  } else {
    slots = @frames[0].slots[first..first + rows.size]
    for i in 0..rows.size {
      rows[i] = if slots[i] == pages.blank { 0 } else { u32.max_value() }
    }
  }
}
