// The last few states of a world, by age, which is 0 for the newest. That one's pages are whole.
// Each older state is a list of pages, and shares those that didn't change with the state after it.
// A page that did change still shares its other rows, so only the rows that differ take any room.

import ./pages { RowMask, blank_page, block_pages, block_size, page_size, row_size }
import ./row_log { RowLog, entry_size }

pub type Tick = Int where it >= 0
pub type Depth = Size where it >= 2

pub const default_depth: Depth = 32

// An older state's page list. `own_rows` has an entry for each page, up to a whole number of
// blocks. It's 0 if the page is shared, and otherwise says which of its rows are in the Ring's
// `rows`. `own_pages` counts the pages that aren't shared, apart from any that had never been used.
pub data Frame { own_rows: List<RowMask>, own_pages: Size }

// `ticks` is indexed by age, and only the first `size` are in use. `frames` and `rows` start at
// age 1. `newest` is padded to whole pages, and `is_used` says which of those were ever more than
// zeros.
pub type Ring {
  pub readonly world_size: Size,
  pub readonly size: Size,
  ticks: List<Tick>,
  pub readonly frames: List<Frame>,
  pub readonly rows: RowLog,
  pub readonly newest: List<u8>,
  is_used: List<Bool>,
} where size <= ticks.size

// Starts with one state, and sets aside enough for every row to change on every tick.
pub fn Ring.new(tick: Tick, world: [u8], depth: Depth) -> Ring {
  claim result.held() == [tick] and result.depth() == depth

  page_count = pages.count_for(world.size)
  var newest = List.filled(page_count * page_size, u8(0))
  newest[..world.size].copy_from(world)
  is_used = List.filled_by(page_count, number => newest.chunk(number, page_size) != blank_page[..])
  frames = List.filled_by(depth - 1, _ => Frame {
    own_rows: List.filled(pages.blocks_for(world.size) * block_pages, u32(0)),
    own_pages: 0,
  })

  Ring {
    world_size: world.size,
    size: 1,
    ticks: List.filled(depth, tick),
    frames,
    rows: RowLog.new(world.size, depth - 1),
    newest,
    is_used,
  }
}

// The ticks that are held, newest first.
pub fn Ring.held(self) -> [Tick] { @ticks[..@size] }

pub fn Ring.depth(self) -> Size { @ticks.size }

pub fn Ring.stored_pages(self) -> Int {
  @is_used.count(is_used => is_used) + @frames.sum(frame => Int(frame.own_pages))
}

// Adds a state, in place of the oldest if the ring is full. `on_read` gets each part of the world
// in turn, while it's still in the cache.
pub inline fn Ring.record(edit self, tick: Tick, world: [u8], on_read: fn([u8])) {
  require world.size == @world_size
  require @size == 0 or tick > @ticks[0]

  @size = min(@size + 1, @depth())
  @ticks.rotate_right(1)
  @ticks[0] = tick
  @frames.rotate_right(1)
  @frames[0].own_pages = 0
  @rows.start_list()
  for number in 0..pages.blocks_for(world.size) {
    block = world.chunk_up_to(number, block_size)
    @rows.start_part()
    edit entries = @rows.room()
    size = replace_block(number, block, edit @newest, edit @is_used, edit @frames[0], edit entries)
    @rows.end_part(size)
    on_read(block)
  }
}

// Copies in the rows of a block that changed, and writes entries for the ones that they replace.
// Returns the size of those.
simd fn replace_block(
  number: Size,
  block: [u8],
  edit newest: [u8],
  edit is_used: [Bool],
  edit frame: Frame,
  edit entries: [u8],
) -> Size {
  edit stored = newest.chunk_up_to(number, block_size)
  edit own_rows = frame.own_rows.chunk(number, block_pages)
  var size: Size = 0, padded = blank_page
  whole_pages = block.size / page_size
  padded[..block.size % page_size].copy_from(block[whole_pages * page_size..])
  for index in 0..stored.size / page_size {
    page = if index < whole_pages { block.chunk(index, page_size) } else { padded[..] }
    edit old_page = stored.chunk(index, page_size)
    rows = pages.differing_rows(old_page, page)
    own_rows[index] = rows
    pages.each_bit(rows, row => {
      place = row * row_size
      row_log.write_entry(
        u16(index * page_size + place),
        pages.row_at(old_page, place),
        edit entries,
        size,
      )
      old_page[place..place + row_size].copy_from(pages.row_at(page, place))
      size += entry_size
    })
  }

  var own_pages = 0
  edit used = is_used.chunk_up_to(number, block_pages)
  for index, rows in own_rows[..used.size] {
    own_pages += Int(used[index] & (rows != 0))
    used[index] = used[index] | (rows != 0)
  }

  frame.own_pages += own_pages
  size
}
