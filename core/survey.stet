// Works out which bytes of the newest state differ from each older one. A state is the one after it
// with some rows replaced, so one pass back through the ring does that for every age.

part proofs/survey

import masks
import ./difference { Difference, row_of }
import ./format
import ./pages { Row, RowMask, block_pages, block_rows, block_size, page_size, rank, row_size }
import ./ring { Depth, Frame, Ring }
import ./row_log { RowLog, entry_size }

// Rows are listed in whole groups, so that a group can be handled as a vector.
pub const group_size = 16

// The mask of a row that's the same in both states, as the rows that fill up a group are.
pub const all_same: u16 = 0xffff

// A row's position among those that are listed for its block.
type Place = u16 where it < block_rows

// Lists the rows that changed in the last `reach` ticks, by block. `starts` says where each block's
// begin, and then where they all end. For each row, `offsets` says where it starts in its block,
// and `values` has its newest bytes. For each block and then each age from 1 to `reach`, `same` has
// a mask for each row, with a bit for each byte that's as it was then.
//
// `values` and `same` have a block's worth to spare, so that no index into a block needs a guard.
pub type Survey {
  pub readonly reach: Size,
  starts: List<Size>,
  offsets: List<u16>,
  values: List<u8>,
  same: List<u16>,
  places: Box<[Place; block_rows]>,
}

pub fn Survey.new(world_size: Size, depth: Depth) -> Survey {
  claim result.reach == 0 and result.has_room_for(world_size, depth)

  row_count = 32 * pages.count_for(world_size)
  Survey {
    reach: 0,
    starts: List<Size>.filled(pages.blocks_for(world_size) + 1, 0),
    offsets: List.filled(row_count, u16(0)),
    values: List.filled((row_count + block_rows + 1) * row_size, u8(0)),
    same: List.filled((depth - 1) * row_count + block_rows, u16(0)),
    places: Box.of([0; block_rows]),
  }
}

pub spec fn Survey.has_room_for(self, world_size: Size, depth: Int) -> Bool {
  @starts.size == pages.blocks_for(world_size) + 1
    and @starts[0] == 0
    and @offsets.size == 32 * pages.count_for(world_size)
    and @values.size == (@offsets.size + block_rows + 1) * row_size
    and @same.size == (depth - 1) * @offsets.size + block_rows
}

// The survey is right about those worlds, as far as it reaches.
pub spec fn Survey.is_of(self, worlds: [List<u8>]) -> Bool {
  @reach == 0 or @reach < worlds.size and @has_blocks(worlds, @starts.size - 1)
}

// What a survey should say of one block.
pub spec data Listing { worlds: List<List<u8>>, reach: Int, number: Int }

pub spec fn Listing.between(self, older: Int, newer: Int) -> Difference {
  Difference { before: @worlds.get(older) else [], after: @worlds.get(newer) else [] }
}

// For each of the block's rows, whether it's listed.
pub spec fn Listing.marks(self) -> List<Bool> {
  opaque

  claim result.size == block_rows
    and every row in 0..block_rows { result[row] == @has_changed(row, @reach) }

  range_list(0, block_rows).map(row => @has_changed(row, @reach))
}

spec fn Listing.has_changed(self, row: Int, ticks: Int) -> Bool {
  decreases ticks

  ticks > 0
    and (@has_changed(row, ticks - 1)
      or @between(ticks, ticks - 1).changed(@number * block_rows + row) != 0)
}

// Whether a list of the marked rows has all that differs in a block.
pub spec fn describe(
  offsets: [u16],
  values: [u8],
  same: [u16],
  marks: [Bool],
  change: Difference,
  number: Int,
) -> Bool {
  count = rank(marks, block_rows)
  marks.size == block_rows
    and count <= same.size <= block_rows
    and same.size % group_size == 0
    and offsets.size == same.size
    and values.size == block_size + row_size
    and (every row in 0..block_rows { marks[row] or not change.marks(number)[row] })
    and (every i in count..same.size { same[i] == all_same })
    and every i in 0..count {
      row = number * block_rows + offsets[i] / row_size
      pages.is_row_of_rank(offsets[i], marks, i)
        and same[i] == ~change.changed(row)
        and row_of(values, i) == change.values(row)
    }
}

pub fn Survey.clear(edit self) { @reach = 0 }

// Returns a block's offsets, its values and its masks for that age. A row can be read from the
// values at any u16.
pub inline fn Survey.rows_in(self, block: Size, age: Size, states: Ring) -> ([u16], [u8], [u16]) {
  from self
  spec listing = Listing { worlds: states.worlds, reach: @reach, number: block }
  proved require @has_room_for(states.world_size, states.depth()), @is_of(states.worlds)
  proved require 1 <= age <= @reach < states.depth(), block < pages.blocks_for(states.world_size)
  claim never panics
  claim describe(result.0, result.1, result.2, listing.marks(), listing.between(age, 0), block)

  (start, end) = (@starts[block], @starts[block + 1])
  prove listing.is_in(@offsets, @values, @same, start, end)
  proof block_is_described(listing, @offsets, @values, @same, start, end, age)
  at = @reach * start + (age - 1) * (end - start)
  (
    @offsets[start..end],
    @values[start * row_size..start * row_size + block_size + row_size],
    @same[at..at + (end - start)],
  )
}

pub simd fn Survey.cover(edit self, states: Ring, reach: Size) {
  require 1 <= reach < states.size
  proved require states.is_sound(), @has_room_for(states.world_size, states.depth())
  claim never panics
  claim terminates
  claim @reach == reach
    and @is_of(states.worlds)
    and @has_room_for(states.world_size, states.depth())

  @reach = reach
  for number in 0..@starts.size - 1 {
    invariant @has_room_for(states.world_size, states.depth())
      and @has_blocks(states.worlds, number)
    invariant @starts[number] <= number * block_rows

    spec was = self
    spec listing = Listing { worlds: states.worlds, reach, number }
    start = @starts[number]
    block = states.newest.chunk_up_to(number, block_size)
    proof listing_is_of_ring(listing, states)
    listed = list_changed_rows(
      states.frames[..reach],
      number,
      block,
      edit @offsets[start..],
      proof_only(listing),
    )
    gather(
      @offsets[start..start + listed],
      block,
      edit @places,
      edit @values[start * row_size..start * row_size + block_size],
      proof_only(listing),
    )

    count = listed.round_up(group_size)
    proof scaling_keeps_order(start + count, @offsets.size, reach)
    compare_ages(
      states.rows,
      number,
      reach,
      count,
      @places,
      @values[start * row_size..start * row_size + block_size],
      edit @same[reach * start..],
      proof_only(listing),
    )
    @starts[number + 1] = start + count
    proof block_is_added(was, self, states.worlds, number)
  }
}

// Returns how many of a block's rows changed in any of the frames, and starts to load them.
simd fn list_changed_rows(
  frames: [Frame],
  number: Size,
  block: [u8],
  edit offsets: [u16],
  listing: ProofOnly<Listing>,
) -> Size {
  spec marks = listing.marks()
  proved require listing.has_frames(frames),
    listing.number == number,
    listing.count() <= offsets.size
  claim never panics
  claim terminates
  claim result == listing.count() and is_at(offsets, listing.offsets(), 0)

  changed = union_of(frames, number, listing)
  var count: Size = 0
  for half in 0..2 {
    invariant count == rank(marks, 32 * 64 * half) and count <= listing.count()

    first = 64 * half
    has_rows = masks.bitmask_x64(k => changed[first + k] != 0)

    proof blank_pages_have_no_rank(changed, marks, first, first + pages.next_bit(has_rows, 0))
    pages.each_bit(has_rows, k => {
      invariant count == rank(marks, 32 * (first + k)) and count <= listing.count()

      proof blank_pages_have_no_rank(
        changed,
        marks,
        first + k + 1,
        first + pages.next_bit(has_rows, k + 1),
      )
      count = list_page(first + k, changed[first + k], block, edit offsets, count, listing)
    })
  }

  count
}

inline fn union_of(
  frames: [Frame],
  number: Size,
  listing: ProofOnly<Listing>,
) -> [RowMask; block_pages] {
  proved require listing.has_frames(frames), listing.number == number
  claim never panics
  claim every index in 0..block_pages {
    pages.is_mask_of(result[index], listing.marks(), index)
  } by {
    union_is_marked(listing, index, listing.reach)
  }

  var changed = [u32(0); block_pages]
  for age, frame in frames {
    invariant every index in 0..block_pages { changed[index] == listing.union(index, age) }

    own_rows = frame.own_rows.chunk(number, block_pages)
    for index in 0..block_pages { changed[index] |= own_rows[index] }
  }

  changed
}

// Lists some rows of the page at `index`, after the first `listed`. Returns the new count.
inline fn list_page(
  index: Size,
  rows: RowMask,
  block: [u8],
  edit offsets: [u16],
  listed: Size,
  listing: ProofOnly<Listing>,
) -> Size {
  spec marks = listing.marks()
  proved require pages.is_mask_of(rows, marks, index),
    listed == rank(marks, 32 * index),
    listed <= listing.count() <= offsets.size
  proved require every i in 0..listed { offsets[i] == listing.offsets()[i] }
  claim never panics
  claim terminates
  claim result == rank(marks, 32 * index + 32) and result <= listing.count()
  claim every i in 0..result { offsets[i] == listing.offsets()[i] }

  var count = listed
  proof pages.rank_follows_bits(marks, index, rows, 0)
  pages.each_bit(rows, row => {
    invariant count == rank(marks, 32 * index + min(row, 32)) and count <= listing.count()

    prove has_bit(rows, row) and row < 32
    proof pages.rank_follows_bits(marks, index, rows, row + 1)
    proof row_is_listed(listing, 32 * index + row)
    offset = index * page_size + row * row_size
    block.prefetch(offset)
    offsets[count] = u16(offset)
    count += 1
  })

  count
}

// Copies out the rows that are listed, and notes each one's place among them.
inline fn gather(
  offsets: [u16],
  block: [u8],
  edit places: [Place; block_rows],
  edit values: [u8],
  listing: ProofOnly<Listing>,
) {
  require values.size == block_size
  proved require offsets == listing.offsets(), listing.has_block(block)
  claim never panics
  claim listing.has_places(places, listing.count()) and is_at(values, listing.values(), 0)

  for place, offset in offsets {
    places[offset / row_size] = u16(place)
    values.chunk(place, row_size).copy_from(pages.row_at(block, offset))
  }
}

// Writes a block's `count` masks for each age. Those of an age start as a copy of the one before.
inline fn compare_ages(
  log: RowLog,
  number: Size,
  reach: Size,
  count: Size,
  places: [Place; block_rows],
  values: [u8],
  edit same: [u16],
  listing: ProofOnly<Listing>,
) {
  proved require listing.has_log(log),
    listing.number == number,
    listing.reach == reach,
    listing.width() == count,
    reach > 0
  proved require listing.has_places(places, listing.count()),
    is_at(values, listing.values(), 0),
    values.size == block_size
  proved require same.size >= reach * count + block_rows
  claim never panics
  claim terminates
  claim is_at(same, listing.all_masks(reach), 0)

  if count == 0 { return }
  for age in 0..reach {
    invariant is_at(same, listing.all_masks(age), 0)

    proof masks_follow(listing, age)
    at = age * count
    if age == 0 { same[..count].fill(all_same) } else { same.copy_items(at - count, at, count) }
    next = log.entries_in(min(age + 1, reach - 1), number)
    compare(
      log.entries_in(age, number),
      next,
      places,
      values,
      edit same[at..at + block_rows],
      listing,
      proof_only(age),
    )
  }
}

// Compares a frame's rows with the newest ones. The frames are seldom in the cache, so this also
// starts to load the entries that come `next`.
simd fn compare(
  entries: [u8],
  next: [u8],
  places: [Place; block_rows],
  values: [u8],
  edit same: [u16],
  listing: ProofOnly<Listing>,
  age: ProofOnly<Size>,
) {
  require values.size == block_size, same.size == block_rows
  spec step = listing.between(age + 1, age)
  proved require age < listing.reach, ring.is_part_for(step, listing.number, entries)
  proved require listing.has_places(places, listing.count()), is_at(values, listing.values(), 0)
  proved require is_at(same, listing.masks(age), 0)
  claim never panics
  claim terminates
  claim is_at(same, listing.masks(age + 1), 0)

  spec marks = step.marks(listing.number)
  var at: Size = 0
  while at <= entries.size - entry_size {
    invariant every i in 0..listing.width() {
      is_done = i < listing.count()
        and marks[listing.row(i)]
        and rank(marks, listing.row(i)) < at / entry_size
      same[i] == if is_done { listing.masks(age + 1)[i] } else { listing.masks(age)[i] }
    }

    proof entry_is_listed(listing, age, entries, at)
    next.prefetch(at)
    place = Int(places[entries.load_le16(at) / row_size])
    (before, after) = (pages.row_at(entries, at + 2), pages.row_at(values, place * row_size))
    mask = masks.bitmask_x16(k => before[k] == after[k])
    proof mask_is_right(listing, age + 1, place, before, after, mask)
    same[place] = mask
    at += entry_size
  }

  prove every i in 0..listing.count() { same[i] == listing.masks(age + 1)[i] } by {
    pages.rank_rises(marks, listing.row(i), block_rows)
    step_changes_nothing(listing, age, listing.number * block_rows + listing.row(i))
  }
}
