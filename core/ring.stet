// The last few states of a world, by age, which is 0 for the newest. That one's pages are whole.
// Each older state is a list of pages, and shares those that didn't change with the state after it.
// A page that did change still shares its other rows, so only the rows that differ take any room.

part proofs/ring

import ./difference { Difference, is_copy_of, row_of }
import ./format
import ./header
import ./pages {
  RowMask, blank_page, block_pages, block_rows, block_size, page_size, rank, row_size,
}
import ./row_log { RowLog, entry_size }

pub type Tick = Int where it >= 0
pub type Depth = Size where it >= 2

pub const default_depth: Depth = 32

// An older state's page list. `own_rows` has an entry for each page, up to a whole number of
// blocks. It's 0 if the page is shared, and otherwise says which of its rows are in the Ring's
// `rows`. `own_pages` is only kept for `stored_pages`.
pub data Frame { own_rows: List<RowMask>, own_pages: Size }

// `ticks` is indexed by age, and only the first `size` are in use. `frames` and `rows` start at
// age 1. `newest` is padded to whole pages, and `checksum` is its state's. `is_used` is only kept
// for `stored_pages`.
//
// For proofs, `worlds` has every state as it was recorded. `is_sound` ties those to what's stored.
pub type Ring {
  pub readonly world_size: Size,
  pub readonly size: Size,
  ticks: List<Tick>,
  pub readonly frames: List<Frame>,
  pub readonly rows: RowLog,
  pub readonly newest: List<u8>,
  is_used: List<Bool>,
  pub readonly checksum: u32,
  pub readonly worlds: ProofOnly<List<List<u8>>>,
} where size <= ticks.size

// The ring has the newest of `worlds`, and just the rows in which each other differs from the next.
pub spec fn Ring.is_sound(self) -> Bool {
  @has_sizes()
    and @size > 0
    and @worlds.size == @size
    and (every age in 0..@size { @worlds[age].size == @world_size })
    and is_copy_of(@newest, @worlds[0], 0)
    and @checksum == header.checksum_for(@ticks[0], @worlds[0])
    and @rows.is_whole()
    and @rows.lists.size == @size - 1
    and every age in 0..@size - 1 {
      is_stored(step_at(@worlds, age), @frames[age].own_rows, @rows.lists[age], @rows.block_count)
    }
}

spec fn Ring.has_sizes(self) -> Bool {
  @frames.size == @ticks.size - 1
    and @frames.size > 0
    and (every age in 0..@frames.size {
      @frames[age].own_rows.size == @rows.block_count * block_pages
    })
    and @rows.is_for(@world_size)
    and @rows.max_lists == @frames.size
    and @newest.size == pages.count_for(@world_size) * page_size
    and @is_used.size == pages.count_for(@world_size)
}

// The differences from the state of that age, or from zeros if it's none, to the newest.
pub spec fn Ring.change_since(self, since: Size?) -> Difference {
  before = if since is some(age) { @worlds.get(age) else [] } else { repeated_byte(0, @world_size) }
  Difference { before, after: @worlds.get(0) else [] }
}

// What changed when the state of that age was recorded.
pub spec fn step_at(worlds: [List<u8>], age: Int) -> Difference {
  require 0 <= age < worlds.size - 1

  Difference { before: worlds[age + 1], after: worlds[age] }
}

// Whether a page list and a list of rows have what a step replaced in the first `count` blocks.
spec fn is_stored(step: Difference, own_rows: [RowMask], parts: [List<u8>], count: Int) -> Bool {
  parts.size == count
    and count * block_pages <= own_rows.size
    and (every page in 0..count * block_pages { own_rows[page] == step.rows(page) })
    and every number in 0..count { is_part_for(step, number, parts[number]) }
}

// Whether there's an entry, in order, for each row of a block that a step replaced, and no more.
pub spec fn is_part_for(step: Difference, number: Int, entries: [u8]) -> Bool {
  entries.size == rank(step.marks(number), block_rows) * entry_size
    and are_entries_for(step, number, entries)
}

pub spec fn are_entries_for(step: Difference, number: Int, entries: [u8]) -> Bool {
  opaque
  every i in 0..entries.size / entry_size {
    is_entry_for(step, number, entries[i * entry_size..(i + 1) * entry_size], i)
  }
}

pub spec fn is_entry_for(step: Difference, number: Int, entry: [u8], position: Int) -> Bool {
  entry.size == entry_size
    and pages.is_row_of_rank(entry.load_le16(0), step.marks(number), position)
    and entry[2..] == row_of(step.before, number * block_rows + entry.load_le16(0) / row_size)
}

// Starts with one state, and sets aside enough for every row to change on every tick.
pub fn Ring.new(tick: Tick, world: [u8], depth: Depth) -> Ring {
  claim result.held() == [tick] and result.depth() == depth
  claim result.is_sound() and result.worlds == [world]

  page_count = pages.count_for(world.size)
  var newest = List.filled(page_count * page_size, u8(0))
  newest[..world.size].copy_from(world)
  is_used = List.filled_by(page_count, number => newest.chunk(number, page_size) != blank_page[..])
  frames = List.filled_by(depth - 1, _ => Frame {
    own_rows: List.filled(pages.blocks_for(world.size) * block_pages, u32(0)),
    own_pages: 0,
  })

  Ring {
    world_size: world.size,
    size: 1,
    ticks: List.filled(depth, tick),
    frames,
    rows: RowLog.new(world.size, depth - 1),
    newest,
    is_used,
    checksum: header.checksum_of(tick, world),
    worlds: proof_only([world]),
  }
}

// Forgets every state, and starts again with one.
pub fn Ring.restart(edit self, tick: Tick, world: [u8]) {
  require world.size == @world_size
  proved require @is_sound()
  claim never panics
  claim terminates
  claim @held() == [tick] and @depth() == (old self).depth()
  claim @is_sound() and @worlds == [world]

  @size = 1
  @ticks[0] = tick
  @rows.clear()
  @newest[..world.size].copy_from(world)
  @checksum = header.checksum_of(tick, world)
  @worlds = proof_only([world])
  for edit frame in @frames { frame.own_pages = 0 }
  for number in 0..@is_used.size {
    @is_used[number] = @newest.chunk(number, page_size) != blank_page[..]
  }
}

// The ticks that are held, newest first.
pub fn Ring.held(self) -> [Tick] { @ticks[..@size] }

pub fn Ring.depth(self) -> Size { @ticks.size }

// The count behind `History.stored_bytes`. It's all that `is_used`, `own_pages` and `note_use` are
// for, and nothing that's stored or sent depends on them. `is_used` says which pages were ever more
// than zeros, and a Frame's `own_pages` counts those of them that it doesn't share.
pub fn Ring.stored_pages(self) -> Int {
  @is_used.count(is_used => is_used) + @frames.sum(frame => Int(frame.own_pages))
}

// Adds a state, in place of the oldest if the ring is full.
pub fn Ring.record(edit self, tick: Tick, world: [u8]) {
  require world.size == @world_size
  require @size == 0 or tick > @ticks[0]
  spec kept = min(old @size, (old self).depth() - 1)
  proved require @is_sound()
  claim never panics
  claim terminates
  claim @is_sound() and @depth() == (old self).depth()
  claim @held() == [tick] + (old self).held()[..kept] and @worlds == [world] + (old @worlds)[..kept]

  @size = min(@size + 1, @depth())
  @worlds = proof_only([world] + @worlds[..@size - 1])
  @ticks.rotate_right(1)
  @ticks[0] = tick
  @frames.rotate_right(1)
  @checksum = replace_world(
    tick,
    world,
    edit @newest,
    edit @is_used,
    edit @frames[0],
    edit @rows,
    proof_only(step_at(@worlds, 0)),
  )
}

// Returns the new state's checksum, which takes in each block while it's still in the cache.
inline fn replace_world(
  tick: Tick,
  world: [u8],
  edit newest: [u8],
  edit is_used: [Bool],
  edit frame: Frame,
  edit rows: RowLog,
  step: ProofOnly<Difference>,
) -> u32 {
  proved require step.after == world,
    step.before.size == world.size,
    is_copy_of(newest, step.before, 0)
  proved require rows.is_whole(),
    rows.is_for(world.size),
    frame.own_rows.size == rows.block_count * block_pages
  proved require is_used.size == pages.count_for(world.size),
    newest.size == is_used.size * page_size
  claim never panics
  claim terminates
  claim result == header.checksum_for(tick, world) and is_copy_of(newest, world, 0)
  claim rows.is_whole()
    and rows.has_one_more_than(old rows)
    and frame.own_rows.size == old frame.own_rows.size
  claim is_stored(step, frame.own_rows, rows.lists[0], rows.block_count)

  var checksum = header.checksum_of(tick, world[..0])
  frame.own_pages = 0
  rows.start_list()
  for number in 0..rows.block_count {
    invariant checksum == header.checksum_for(tick, world[..min(number * block_size, world.size)])
    invariant is_stored(step, frame.own_rows, rows.lists[0], number)
      and frame.own_pages <= number * block_pages
    invariant is_replaced_up_to(step, 0, newest, number * block_size)

    block = world.chunk_up_to(number, block_size)
    edit own_rows = frame.own_rows.chunk(number, block_pages)
    rows.start_part()
    size = replace_block(
      block,
      edit newest.chunk_up_to(number, block_size),
      edit own_rows,
      edit rows.room(),
      step,
      proof_only(number),
    )
    rows.end_part(size)
    own_pages = note_use(own_rows, edit is_used.chunk_up_to(number, block_pages))
    frame.own_pages += own_pages
    proof header.checksum_extends(
      tick,
      world,
      number * block_size,
      number * block_size + block.size,
    )
    checksum = header.extend_checksum(checksum, block)
  }

  checksum
}

// Copies in the rows of a block that changed, and writes entries for the ones that they replace.
// Returns the size of those.
simd fn replace_block(
  block: [u8],
  edit stored: [u8],
  edit own_rows: [RowMask],
  edit entries: [u8],
  step: ProofOnly<Difference>,
  number: ProofOnly<Size>,
) -> Size {
  require own_rows.size == block_pages, stored.size <= block_size
  spec start = number * block_size
  proved require step.before.size == step.after.size,
    block.size == min(step.after.size - start, block_size)
  proved require is_copy_of(block, step.after, start), is_copy_of(stored, step.before, start)
  proved require stored.size == pages.count_for(block.size) * page_size,
    entries.size >= stored.size / row_size * entry_size
  claim never panics
  claim terminates
  claim is_copy_of(stored, step.after, start)
  claim every index in 0..block_pages { own_rows[index] == step.rows(number * block_pages + index) }
  claim result <= entries.size and is_part_for(step, number, entries[..result])

  var size: Size = 0, padded = blank_page
  whole_pages = block.size / page_size
  padded[..block.size % page_size].copy_from(block[whole_pages * page_size..])
  for index in 0..stored.size / page_size {
    page = if index < whole_pages { block.chunk(index, page_size) } else { padded[..] }
    own_rows[index] = replace_page(
      index,
      page,
      edit stored.chunk(index, page_size),
      edit entries,
      edit size,
      step,
      number,
    )
  }

  proof rest_is_unchanged(step, number, stored.size / page_size)
  own_rows[stored.size / page_size..].fill(0)
  size
}

// The same for a block's page at `index`, whose entries go at `size`. Returns its rows that
// changed.
inline fn replace_page(
  index: Size,
  page: [u8],
  edit stored: [u8],
  edit entries: [u8],
  edit size: Size,
  step: ProofOnly<Difference>,
  number: ProofOnly<Size>,
) -> RowMask {
  require page.size == page_size, stored.size == page_size, index < block_pages
  spec start = number * block_size + index * page_size
  spec marks = step.marks(number)
  proved require is_copy_of(page, step.after, start), is_copy_of(stored, step.before, start)
  proved require entries.size >= 32 * (index + 1) * entry_size
  proved require size == rank(marks, 32 * index) * entry_size,
    are_entries_for(step, number, entries[..size])
  claim never panics
  claim terminates
  claim result == step.rows(number * block_pages + index) and is_copy_of(stored, step.after, start)
  claim size == rank(marks, 32 * index + 32) * entry_size
    and are_entries_for(step, number, entries[..size])

  rows = pages.differing_rows(stored, page)
  proof these_rows_differ(step, number * block_pages + index, stored, page, rows)
  proof difference.rows_are_marked(step, number, index)
  proof pages.rank_follows_bits(marks, index, rows, 0)
  pages.each_bit(rows, row => {
    invariant size == rank(marks, 32 * index + min(row, 32)) * entry_size
      and are_entries_for(step, number, entries[..size])
    invariant every i in 0..page_size {
      stored[i]
        == if i < row * row_size and has_bit(rows, i / row_size) {
          page[i]
        } else {
          (old stored)[i]
        }
    }

    prove has_bit(rows, row) and row < 32
    proof pages.rank_follows_bits(marks, index, rows, row + 1)
    spec earlier = entries[..size]
    place = row * row_size
    before = pages.row_at(stored, place)
    prove before == row_of(step.before, number * block_rows + 32 * index + row)
    row_log.write_entry(u16(index * page_size + place), before, edit entries, size)
    proof entry_is_added(step, number, earlier, entries, 32 * index + row, before)
    stored[place..place + row_size].copy_from(pages.row_at(page, place))
    size += entry_size
  })

  rows
}

// For `stored_pages`, marks a block's changed pages as used. Returns how many of them already were.
simd fn note_use(own_rows: [RowMask], edit is_used: [Bool]) -> Size {
  require is_used.size <= own_rows.size
  claim never panics
  claim result <= own_rows.size

  var count: Size = 0
  for index, rows in own_rows[..is_used.size] {
    count += Int(is_used[index] & (rows != 0))
    is_used[index] = is_used[index] | (rows != 0)
  }

  count
}
