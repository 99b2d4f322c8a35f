// Applies the differences that encode.stet writes. They come from the network, so they may be any
// bytes at all.
//
// The world is padded to whole pages, and is changed in place. A RowLog gets a list with
// the *flips* of each row that changes, which are the XOR of its old and new bytes. Even if the
// update turns out to be malformed, those put the world back.

part proofs/decode

import leb128
import masks
import ./flips { lead_between, set_row }
import ./format { Bookmark, Reading, row_start }
import ./header
import ./pages {
  Row, RowMask, blank_page, block_pages, block_size, is_row_of_rank, page_size, rank, row_size,
}
import ./row_log { RowLog, entry_size }

// A row that's to become the baseline's, apart from its `changed` bytes. Their values end the 16
// bytes at `from`, which counts from 16 bytes before the block's first page in the update.
pub data Patch { offset: u16, changed: u16, from: u32 }

// The room that `apply_since` needs for a block's patches.
pub fn new_patches(world_size: Size) -> List<Patch> {
  claim result.size == min(32 * pages.count_for(world_size), pages.block_rows)

  count = min(32 * pages.count_for(world_size), pages.block_rows)
  List.filled(count, Patch { offset: 0, changed: 0, from: 0 })
}

// `stale` has to have each row in which the world differs from the baseline, for a whole number of
// blocks, and is kept that way. Returns false if the update is malformed.
pub simd fn apply_since(
  update: [u8],
  world_size: Size,
  baseline: [u8],
  edit stale: [RowMask],
  edit patches: [Patch],
  edit world: [u8],
  edit log: RowLog,
) -> Bool {
  require update.size >= header.size, world.size == pages.count_for(world_size) * page_size
  require baseline.size == world.size
  spec reading = Reading { update, world_size }
  proved require log.is_whole(),
    log.is_for(world_size),
    pages.cover_differences(stale, baseline, world)
  proved require patches.size == min(32 * pages.count_for(world_size), pages.block_rows)
  claim never panics
  claim terminates
  claim result == reading.is_well_formed()
  claim every i in 0..world.size { world[i] == reading.byte(i, baseline[i]) }
  claim pages.cover_differences(stale, baseline, world)
  claim log.is_whole()
    and log.has_one_more_than(old log)
    and flips.list_leads_between(log.lists[0], old world, world)

  var reader = Reader { world_size }
  log.start_list()
  for number in 0..log.block_count {
    invariant reader.has_reached(reading, number * block_pages)
    invariant log.is_between_parts()
      and log.has_one_more_than(old log)
      and log.lists[0].size == number

    invariant pages.cover_differences(stale, baseline, world)

    spec (was, was_stale, parts) = (world, stale, log.lists[0])
    proof pages.block_is_covered(stale, baseline, world, number)
    log.start_part()
    size = reader.patch_block(
      update,
      number,
      baseline.chunk_up_to(number, block_size),
      edit stale.chunk(number, block_pages),
      edit patches,
      edit world.chunk_up_to(number, block_size),
      edit log.room(),
    )

    proof pages.block_is_covered_again(was_stale, stale, baseline, was, world, number)
    proof flips.part_is_added(parts, log.room()[..size], old world, was, world)
    log.end_part(size)
  }

  proof nothing_is_past_the_end(reading, log.block_count * block_pages)
  reader.at == update.size
}

// Returns the size of the entries that it wrote.
//
// Finding a row's values has to wait for the row before it, while setting them waits for memory.
// So a block's rows are all found and prefetched first, and then set.
inline fn Reader.patch_block(
  edit self,
  update: [u8],
  number: Size,
  before: [u8],
  edit stale: [RowMask],
  edit patches: [Patch],
  edit block: [u8],
  edit entries: [u8],
) -> Size {
  spec reading = Reading { update, world_size: old @world_size }
  proved require @has_reached(reading, number * block_pages), is_block(reading, number, block.size)
  proved require pages.cover_differences(stale, before, block)
  proved require patches.size >= block.size / row_size,
    entries.size >= block.size / row_size * entry_size
  claim never panics
  claim terminates
  claim @has_reached(reading, (number + 1) * block_pages)
  claim every i in 0..block.size { block[i] == reading.byte(number * block_size + i, before[i]) }
  claim pages.cover_differences(stale, before, block)
  claim result <= entries.size and lead_between(entries[..result], old block, block)

  spec marks = marks_in(reading, number)
  spec target = made_of(reading, number, before)
  var named = [u32(0); block_pages]
  input = update[@at - row_size..]
  count = @find_patches(update, number, before, block, edit patches, edit named)
  proof patches_give_the_block(reading, number, old @at - row_size, patches[..count], before)
  var size = apply_patches(
    patches[..count],
    input,
    before,
    edit block,
    edit entries,
    proof_only(marks),
    proof_only(target),
  )

  // A stale row that the update doesn't name has changed back.
  spec patched = block
  size = revert_block(
    stale,
    named,
    before,
    edit block,
    edit entries,
    size,
    proof_only(marks),
    proof_only(old block),
  )
  stale.copy_from(named)
  proof block_is_patched(reading, number, old stale, stale, before, old block, patched, block)
  size
}

// Returns how many patches the block has. `named` has to be blank, and gets their rows.
simd fn Reader.find_patches(
  edit self,
  update: [u8],
  number: Size,
  before: [u8],
  block: [u8],
  edit patches: [Patch],
  edit named: [RowMask; block_pages],
) -> Size {
  spec reading = Reading { update, world_size: old @world_size }
  spec marks = marks_in(reading, number)
  proved require @has_reached(reading, number * block_pages), is_block(reading, number, block.size)
  proved require patches.size >= block.size / row_size, every rows in named { rows == 0 }
  claim never panics
  claim terminates
  claim @has_reached(reading, (number + 1) * block_pages)
  claim every index in 0..block_pages { pages.is_mask_of(named[index], marks, index) }
  claim result == rank(marks, block.size / row_size)
  claim every i in 0..result {
    is_found(reading, number, old @at - row_size, block.size, patches[i], i)
  }

  origin = @at - row_size
  var reader = self, count: Size = 0
  loop {
    spec done = reader.pages_done(number)

    decreases block_pages - done
    invariant origin + row_size
      <= reader.at
      <= origin + row_size + done * (max_near_page_bytes + leb128.max_size)
    invariant every index in 0..block_pages {
      named[index] == if index < done { reading.rows(number * block_pages + index) } else { 0 }
    }

    invariant count == rank(marks, 32 * done)

    (index, rows, start) = reader.peek(update, number) else {
      proof blank_pages_have_no_rank(reading, number, done, block.size / page_size)
      self = reader
      return count
    }

    named[index] = rows
    proof blank_pages_have_no_rank(reading, number, done, index)
    proof page_starts(reading, number, index)
    var at = start
    pages.each_bit(rows, row => {
      invariant at == row_start(update, start, rows, min(row, 32))
      invariant count == rank(marks, 32 * index + min(row, 32))

      proof row_is_next(reading, number, index, row)
      offset = index * page_size + row * row_size
      before.prefetch(offset)
      block.prefetch(offset)
      changed = update.load_le16(at)
      at += 2 + changed.count_ones()
      patch = Patch { offset: u16(offset), changed, from: u32(at - row_size - origin) }
      prove is_found(reading, number, origin, block.size, patch, count)
      patches[count] = patch
      count += 1
    })

    reader.pass(number, index, at)
  }
}

// Returns the size of the entries that it wrote.
inline fn apply_patches(
  patches: [Patch],
  input: [u8],
  before: [u8],
  edit block: [u8],
  edit entries: [u8],
  marks: ProofOnly<List<Bool>>,
  target: ProofOnly<List<u8>>,
) -> Size {
  require before.size == block.size
  proved require has_room(block.size, entries.size, marks), target.size == block.size
  proved require patches.size == rank(marks, block.size / row_size)
  proved require every i in 0..patches.size {
    is_row_of_rank(patches[i].offset, marks, i) and gives(patches[i], input, before, target)
  }

  claim never panics
  claim terminates
  claim every i in 0..block.size {
    block[i] == if marks[i / row_size] { target[i] } else { (old block)[i] }
  }

  claim result <= most_used(marks, block.size, 0)
    and result <= entries.size
    and lead_between(entries[..result], old block, block)

  var size: Size = 0
  for done, patch in patches {
    invariant every i in 0..block.size {
      block[i]
        == if marks[i / row_size] and rank(marks, i / row_size) < done {
          target[i]
        } else {
          (old block)[i]
        }
    }

    proof pages.rank_is_unique(marks, patch.offset / row_size)
    picks = picks_for(patch.changed)
    kept = pages.row_at(before, patch.offset)
    row = blend(picks, kept, pages.shuffle(pages.row_at(input, patch.from), picks))
    prove every k in 0..row_size { row[k] == target[patch.offset + k] }
    size = set_row(patch.offset, row, edit block, edit entries, size, proof_only(old block))
  }

  size
}

// Takes a byte from `kept` wherever nothing was picked.
inline fn blend(picks: Row, kept: Row, picked: Row) -> Row {
  claim every k in 0..row_size {
    result[k] == if picks[k] >= 0x80 { kept[k] } else { picked[k] }
  }

  var row = [u8(0); row_size]
  for k in 0..row_size {
    row[k] = if i8.wrap(picks[k]) < 0 { kept[k] } else { picked[k] }
  }

  row
}

// Gives the baseline's bytes to each row that's stale and isn't named.
inline fn revert_block(
  stale: [RowMask],
  named: [RowMask; block_pages],
  before: [u8],
  edit block: [u8],
  edit entries: [u8],
  used: Size,
  marks: ProofOnly<List<Bool>>,
  original: ProofOnly<List<u8>>,
) -> Size {
  require stale.size == block_pages, before.size == block.size
  proved require has_room(block.size, entries.size, marks), used <= entries.size
  proved require every index in 0..block_pages { pages.is_mask_of(named[index], marks, index) }
  proved require every index in block.size / page_size..block_pages { stale[index] == 0 }
  proved require used <= most_used(marks, block.size, 0),
    lead_between(entries[..used], original, block)
  claim never panics
  claim terminates
  claim result <= entries.size and lead_between(entries[..result], original, block)
  claim is_reverted(old block, block, before, stale, named, block_pages)

  var size = used
  for half in 0..2 {
    invariant size <= most_used(marks, block.size, 32 * 64 * half) and size <= entries.size
    invariant is_reverted(old block, block, before, stale, named, 64 * half)

    first = 64 * half
    has_rows = masks.bitmask_x64(k => (stale[first + k] & ~named[first + k]) != 0)

    proof more_may_be_used(
      marks,
      block.size,
      32 * first,
      32 * (first + pages.next_bit(has_rows, 0)),
    )
    pages.each_bit(has_rows, k => {
      invariant is_reverted(old block, block, before, stale, named, first + k)

      index = first + k
      rows = stale[index] & ~named[index]
      prove rows != 0 and index < block.size / page_size
      proof unnamed_rows_are_unmarked(stale[index], named[index], marks, index)
      proof more_may_be_used(
        marks,
        block.size,
        32 * index + 32,
        32 * (first + pages.next_bit(has_rows, k + 1)),
      )
      size = copy_rows(
        index,
        rows,
        before.chunk(index, page_size),
        edit block,
        edit entries,
        size,
        marks,
        original,
      )
    })
  }

  size
}

// Copies some rows, which the update doesn't name, to the block's page at `index`.
inline fn copy_rows(
  index: Size,
  rows: RowMask,
  source: [u8],
  edit block: [u8],
  edit entries: [u8],
  used: Size,
  marks: ProofOnly<List<Bool>>,
  original: ProofOnly<List<u8>>,
) -> Size {
  proved require has_room(block.size, entries.size, marks),
    index < block.size / page_size,
    source.size == page_size
  proved require every row in 0..32 { not (has_bit(rows, row) and marks[32 * index + row]) }
  proved require used <= most_used(marks, block.size, 32 * index), used <= entries.size
  proved require lead_between(entries[..used], original, block)
  claim never panics
  claim terminates
  claim result <= most_used(marks, block.size, 32 * index + 32) and result <= entries.size
  claim lead_between(entries[..result], original, block)
  claim are_copied(old block, block, source, index, rows, 32)

  var size = used
  proof more_may_be_used(
    marks,
    block.size,
    32 * index,
    32 * index + min(pages.next_bit(rows, 0), 32),
  )
  pages.each_bit(rows, row => {
    invariant size <= most_used(marks, block.size, 32 * index + min(row, 32))
      and size <= entries.size
    invariant are_copied(old block, block, source, index, rows, min(row, 32))

    prove has_bit(rows, row) and row < 32
    proof more_may_be_used(
      marks,
      block.size,
      32 * index + row,
      32 * index + min(pages.next_bit(rows, row + 1), 32),
    )
    place = row * row_size
    size = set_row(
      index * page_size + place,
      pages.row_at(source, place),
      edit block,
      edit entries,
      size,
      original,
    )
  })

  size
}

// Like `apply_since`, for an update that starts from zeros. Unless `is_noted`, no flips are kept.
pub simd fn apply_full(
  update: [u8],
  world_size: Size,
  is_noted: Bool,
  edit world: [u8],
  edit log: RowLog,
) -> Bool {
  require update.size >= header.size, world.size == pages.count_for(world_size) * page_size
  spec reading = Reading { update, world_size }
  proved require log.is_whole(), log.is_for(world_size)
  claim never panics
  claim terminates
  claim result == reading.is_well_formed()
  claim every i in 0..world.size { world[i] == reading.byte(i, 0) }
  claim log.is_whole() and log.has_one_more_than(old log)
  claim if is_noted { flips.list_leads_between(log.lists[0], old world, world) }

  var reader = Reader { world_size }
  log.start_list()
  for number in 0..log.block_count {
    invariant log.is_between_parts()
      and log.has_one_more_than(old log)
      and log.lists[0].size == number
    invariant every i in 0..world.size {
      world[i] == if i < number * block_size { reading.byte(i, 0) } else { (old world)[i] }
    }

    spec (was, parts) = (world, log.lists[0])
    log.start_part()
    size = reader.replace_block(
      update,
      number,
      edit world.chunk_up_to(number, block_size),
      edit log.room(),
    )
    proof if is_noted {
      flips.part_is_added(parts, log.room()[..size], old world, was, world)
    }

    log.end_part(if is_noted { size } else { 0 })
  }

  proof nothing_is_past_the_end(reading, log.block_count * block_pages)
  reader.at == update.size
}

// Returns the size of the entries that it wrote.
inline fn Reader.replace_block(
  edit self,
  update: [u8],
  number: Size,
  edit block: [u8],
  edit entries: [u8],
) -> Size {
  spec reading = Reading { update, world_size: old @world_size }
  proved require @has_reached(reading, number * block_pages), is_block(reading, number, block.size)
  proved require entries.size >= block.size / row_size * entry_size
  claim never panics
  claim terminates
  claim @has_reached(reading, (number + 1) * block_pages)
  claim every i in 0..block.size { block[i] == reading.byte(number * block_size + i, 0) }
  claim result <= entries.size and lead_between(entries[..result], old block, block)

  spec marks = marks_in(reading, number)
  var named = [u32(0); block_pages]
  var size =
    @replace_named(update, number, edit block, edit entries, edit named, proof_only(old block))

  // A row that the update doesn't name is all zeros.
  for index in 0..block.size / page_size {
    spec was = block
    occupied = pages.differing_rows(blank_page, block.chunk(index, page_size))
    size = copy_rows(
      index,
      occupied & ~named[index],
      blank_page,
      edit block,
      edit entries,
      size,
      proof_only(marks),
      proof_only(old block),
    )
    proof page_is_cleared(reading, number, was, block, index, occupied, named[index])
  }

  size
}

// Sets the rows that a full state names. `named` has to be blank, and gets those rows.
inline fn Reader.replace_named(
  edit self,
  update: [u8],
  number: Size,
  edit block: [u8],
  edit entries: [u8],
  edit named: [RowMask; block_pages],
  original: ProofOnly<List<u8>>,
) -> Size {
  spec reading = Reading { update, world_size: old @world_size }
  spec marks = marks_in(reading, number)
  proved require @has_reached(reading, number * block_pages), is_block(reading, number, block.size)
  proved require entries.size >= block.size / row_size * entry_size,
    every rows in named { rows == 0 }
  proved require original == block
  claim never panics
  claim terminates
  claim @has_reached(reading, (number + 1) * block_pages)
  claim every index in 0..block_pages { pages.is_mask_of(named[index], marks, index) }
  claim is_replaced(reading, number, block, 0)
  claim result <= most_used(marks, block.size, 0)
    and result <= entries.size
    and lead_between(entries[..result], old block, block)

  var reader = self, size: Size = 0
  loop {
    spec done = reader.pages_done(number)

    decreases block_pages - done
    invariant every index in 0..block_pages {
      named[index] == if index < done { reading.rows(number * block_pages + index) } else { 0 }
    }

    invariant size <= rank(marks, 32 * done) * entry_size
      and lead_between(entries[..size], old block, block)
    invariant are_set(reading, number, block, 32 * done)

    (index, rows, start) = reader.peek(update, number) else {
      proof blank_pages_have_no_rank(reading, number, done, block.size / page_size)
      self = reader
      return size
    }

    named[index] = rows
    proof blank_pages_have_no_rank(reading, number, done, index)
    proof page_starts(reading, number, index)
    var at = start
    pages.each_bit(rows, k => {
      invariant at == row_start(update, start, rows, min(k, 32))
      invariant size <= rank(marks, 32 * index + min(k, 32)) * entry_size
        and lead_between(entries[..size], old block, block)
      invariant are_set(reading, number, block, 32 * index + min(k, 32))

      proof row_is_next(reading, number, index, k)
      spec (was, began) = (block, at)
      changed = update.load_le16(at)
      at += 2 + changed.count_ones()
      row = pages.shuffle(pages.row_at(update, at - row_size), picks_for(changed))
      prove every j in 0..row_size { row[j] == format.patched(update, began, j, 0) }

      // Most rows of a full state are as they were.
      offset = index * page_size + k * row_size
      if not pages.is_same_row(row, pages.row_at(block, offset)) {
        size = set_row(offset, row, edit block, edit entries, size, original)
      }
    })

    reader.pass(number, index, at)
  }
}

// A reader stops at the first page that's malformed, so it never gets to the update's end.
type Reader { world_size: Size, at: Size = header.size, next_page: Size = 0 }

type PageIndex = Int where 0 <= it < block_pages

// The most that a page can take, if it's near enough to the last for its number to fit in one byte.
const max_near_page_bytes = 1 + 4 + 32 * (2 + row_size)

// If the next page is in the block, whole and inside the world, this returns its index there, its
// row mask and where its rows start.
inline fn Reader.peek(self, update: [u8], block: Size) -> (PageIndex, RowMask, Size)? {
  spec reading = Reading { update, world_size: @world_size }
  spec first = block * block_pages
  spec done = @pages_done(block)
  proved require 0 <= done <= block_pages,
    @has_reached(reading, first + done),
    block * block_size < @world_size
  claim never panics
  claim terminates
  claim if result is some((index, rows, start)) {
    done <= index
      and (every page in first + done..first + index { reading.rows(page) == 0 })
      and has_page(reading, first + index, rows, start)
      and @at < start <= @at + leb128.max_size + 4
  } else {
    @has_reached(reading, first + block_pages)
      and every page in first + done..first + block_pages { reading.rows(page) == 0 }
  }

  found = @read_head(update, block)
  proof next_page_is_read(reading, first + done, first + block_pages)
  (index, mask_at) = try found
  (index, update.load_le32(mask_at), mask_at + 4)
}

// Returns the next page's index in the block and where its row mask is.
inline fn Reader.read_head(self, update: [u8], block: Size) -> (PageIndex, Size)? {
  proved require block * block_size < @world_size
  claim never panics
  claim terminates
  claim @is_head(update, block, result)

  first_byte = try update.get(@at)
  index = @next_page - block * block_pages + first_byte
  whole_pages = min(@world_size - block * block_size, block_size) / page_size
  if first_byte >= 0x80
      or not (0 <= index < whole_pages)
      or @at > update.size - max_near_page_bytes {
    return @check_head(update, block)
  }

  (index, @at + 1)
}

// The same with more care, for a page that has a long number or is near an end.
fn Reader.check_head(self, update: [u8], block: Size) -> (PageIndex, Size)? {
  proved require block * block_size < @world_size, @at < update.size
  claim never panics
  claim terminates
  claim @is_head(update, block, result)

  var mask_at: Int = @at
  skipped = try Size.of(try leb128.read(update, edit mask_at))
  index = try PageIndex.of(@next_page - block * block_pages + skipped)
  room = @world_size - block * block_size - index * page_size
  if room <= 0 or mask_at > update.size - 4 { return none }
  if not rows_fit(update, mask_at + 4, update.load_le32(mask_at), room) { return none }
  (index, mask_at)
}

// Moves on from the page at `index`, whose rows end at `end`.
inline fn Reader.pass(edit self, block: Size, index: PageIndex, end: Size) {
  (@at, @next_page) = (end, block * block_pages + index + 1)
}

// Whether the update has all of a page's rows, and they only set its first `room` bytes.
fn rows_fit(update: [u8], start: Size, rows: RowMask, room: Int) -> Bool {
  proved require start <= update.size
  claim never panics
  claim terminates
  claim result == format.are_whole(update, start, rows, room)

  var at = start
  for row in 0..32 {
    invariant at == row_start(update, start, rows, row) and at <= update.size
    invariant every k in 0..row {
      if has_bit(rows, k) {
        format.is_within(
          format.changed_at(update, row_start(update, start, rows, k)),
          room - k * row_size,
        )
      }
    }

    proof format.rows_are_in_order(update, start, rows, row + 1, 32)
    if ((u64(rows) >> row) & 1) == 0 { continue }
    if at > update.size - 2 { return false }
    changed = update.load_le16(at)
    proof width_is_within(changed, room - row * row_size)
    if changed != 0 and row * row_size + changed.bit_width() > room { return false }
    at += 2 + changed.count_ones()
    if at > update.size { return false }
  }

  true
}

// The shuffle that moves a row's packed values to the places that its mask names, and picks nothing
// for the others. It takes the 16 bytes that end with the values, so nothing past the update's end
// has to be read.
inline fn picks_for(changed: u16) -> Row {
  claim every k in 0..row_size {
    if has_bit(changed, k) {
      result[k] == 16 - (changed >> k).count_ones()
    } else {
      result[k] >= 0x80
    }
  }

  (low, high) = (Int(changed) & 0xff, Int(changed) >> 8)
  var picks = [u8(0); row_size]
  for k in 0..row_size { picks[k] = low_picks[low][k] +% high_picks[high][k] }
  prove every k in 0..row_size { is_pick(picks[k], changed, k) } by {
    low_picks_are_listed(low, k)
    high_picks_are_listed(high, k)
    halves_add_up(changed, k)
  }

  picks
}

// Each half of a mask gives the picks for its own half of the row. The high half also moves the low
// half's picks back, past its own values.
const low_picks = list_picks(0)
const high_picks = list_picks(8)

fn list_picks(first: Int) -> [Row; 256] {
  var all = [[u8(0); row_size]; 256]
  for mask in 0..256 {
    for k in 0..first { all[mask][k] = u8.wrap(-mask.count_ones()) }
    for bit in 0..8 {
      is_set = ((mask >> bit) & 1) == 1
      all[mask][first + bit] = if is_set { u8(16 - (mask >> bit).count_ones()) } else { 0xc0 }
    }
  }

  all
}
