// Why the decoder reads any bytes as format.stet says, and always has room for its flips.

part of decode

// The reader has dealt with the world's first `count` pages.
spec fn Reader.has_reached(self, reading: Reading, count: Int) -> Bool {
  @world_size == reading.world_size
    and reading.bookmark(count) == Bookmark { at: @at, next_page: @next_page }
    and header.size <= @at <= reading.update.size
    and @next_page <= count
}

inline spec fn Reader.pages_done(self, block: Int) -> Int {
  max(@next_page - block * block_pages, 0)
}

spec fn Reader.is_head(self, update: [u8], block: Int, head: (PageIndex, Size)?) -> Bool {
  page = @next_page + format.number_at(update, @at)
  is_here = block * block_pages <= page < (block + 1) * block_pages
    and Reading { update, world_size: @world_size }.is_next(
      Bookmark { at: @at, next_page: @next_page },
      page,
    )
  if head is some((index, mask_at)) {
    is_here
      and page == block * block_pages + index
      and mask_at == @at + format.number_size(update, @at)
  } else {
    not is_here
  }
}

spec fn has_page(reading: Reading, page: Int, rows: RowMask, start: Int) -> Bool {
  end = row_start(reading.update, start, rows, 32)
  page * page_size < reading.world_size
    and reading.rows(page) == rows
    and reading.rows_start(page) == start
    and end <= reading.update.size
    and reading.bookmark(page + 1) == Bookmark { at: end, next_page: page + 1 }
}

proof fn no_page_is_missed(reading: Reading, count: Int, page: Int) {
  require page < count, 0 <= count
  decreases count
  claim not reading.is_next(reading.bookmark(count), page)

  if count > 0 and page < count - 1 { no_page_is_missed(reading, count - 1, page) }
}

proof fn next_page_is_read(reading: Reading, done: Int, limit: Int) {
  require 0 <= done <= limit

  spec mark = reading.bookmark(done)
  spec next = mark.next_page + format.number_at(reading.update, mark.at)
  spec start = mark.at + format.number_size(reading.update, mark.at) + 4
  claim if next < limit and reading.is_next(mark, next) {
    done <= next
      and (every page in done..next { reading.rows(page) == 0 })
      and has_page(reading, next, format.rows_at(reading.update, start - 4), start)
  } else {
    reading.bookmark(limit) == mark and every page in done..limit { reading.rows(page) == 0 }
  }

  if next < done { no_page_is_missed(reading, done, next) }
  if next < limit and reading.is_next(mark, next) { format.pages_are_skipped(reading, done, next) }
}

proof fn nothing_is_past_the_end(reading: Reading, count: Int) {
  require reading.world_size >= 0, count * page_size >= reading.world_size
  claim reading.bookmark(count) == reading.bookmark(reading.world_size.ceil_div(page_size))
}

proof fn width_is_within(changed: u16, room: Int) {
  claim format.is_within(changed, room) == (changed == 0 or changed.bit_width() <= room)
}

// Whether that's the size of one of the padded world's blocks.
spec fn is_block(reading: Reading, number: Int, size: Int) -> Bool {
  number >= 0
    and 0 < size
    and size % page_size == 0
    and number * block_size < reading.world_size
    and size
      == min(reading.world_size.ceil_div(page_size) * page_size - number * block_size, block_size)
}

// For each of a block's rows, whether the update names it.
spec fn marks_in(reading: Reading, number: Int) -> List<Bool> {
  opaque

  claim result.size == pages.block_rows
  claim every row in 0..result.size {
    result[row] == reading.has_row(number * pages.block_rows + row)
  }

  range_list(0, pages.block_rows).map(row => reading.has_row(number * pages.block_rows + row))
}

spec fn made_of(reading: Reading, number: Size, before: [u8]) -> List<u8> {
  opaque

  claim result.size == before.size
  claim every i in 0..result.size {
    result[i] == reading.byte(number * block_size + i, before[i])
  }

  range_list(0, before.size).map(i => reading.byte(number * block_size + i, before[i]))
}

proof fn blank_pages_have_no_rank(reading: Reading, number: Size, low: Int, high: Int) {
  require 0 <= low <= high <= block_pages
  require every page in number * block_pages + low..number * block_pages + high {
    reading.rows(page) == 0
  }

  spec marks = marks_in(reading, number)
  claim rank(marks, 32 * high) == rank(marks, 32 * low)
  claim every row in 32 * low..32 * high { not marks[row] }

  pages.rank_rises(marks, 32 * low, 32 * high)
}

proof fn page_starts(reading: Reading, number: Size, index: PageIndex) {
  spec marks = marks_in(reading, number)
  spec rows = reading.rows(number * block_pages + index)
  spec start = reading.rows_start(number * block_pages + index)
  spec first = min(pages.next_bit(rows, 0), 32)
  claim row_start(reading.update, start, rows, first) == start
  claim rank(marks, 32 * index + first) == rank(marks, 32 * index)
  claim every row in 32 * index..32 * index + first { not marks[row] }

  format.rows_are_in_order(reading.update, start, rows, 0, first)
  pages.rank_follows_bits(marks, index, rows, 0)
}

proof fn row_is_next(reading: Reading, number: Size, index: PageIndex, row: Int) {
  spec marks = marks_in(reading, number)
  spec rows = reading.rows(number * block_pages + index)
  spec start = reading.rows_start(number * block_pages + index)
  spec at = row_start(reading.update, start, rows, row)
  spec next = min(pages.next_bit(rows, row + 1), 32)

  require has_bit(rows, row)

  claim 0 <= row < 32 and marks[32 * index + row]
  claim reading.start_of(number * pages.block_rows + 32 * index + row) == at
  claim format.row_end(reading.update, at) <= row_start(reading.update, start, rows, 32)
  claim format.row_end(reading.update, at) == row_start(reading.update, start, rows, next)
  claim rank(marks, 32 * index + next) == rank(marks, 32 * index + row) + 1
  claim every between in 32 * index + row + 1..32 * index + next { not marks[between] }

  format.next_row_follows(reading.update, start, rows, row)
  pages.rank_follows_bits(marks, index, rows, row + 1)
}

// The patch stands for the row that's at that position among those that the update has in a block.
spec fn is_found(
  reading: Reading,
  number: Int,
  origin: Int,
  size: Int,
  patch: Patch,
  position: Int,
) -> Bool {
  opaque
  at = reading.start_of(number * pages.block_rows + patch.offset / row_size)
  patch.offset + row_size <= size
    and is_row_of_rank(patch.offset, marks_in(reading, number), position)
    and patch.changed == format.changed_at(reading.update, at)
    and origin + patch.from + row_size == format.row_end(reading.update, at)
    and origin + patch.from + row_size <= reading.update.size
}

spec fn gives(patch: Patch, input: [u8], before: [u8], target: [u8]) -> Bool {
  patch.offset + row_size <= min(before.size, target.size)
    and patch.from + row_size <= input.size
    and every k in 0..row_size {
      target[patch.offset + k]
        == if has_bit(patch.changed, k) {
          format.byte_at(input, patch.from + row_size - (patch.changed >> k).count_ones())
        } else {
          before[patch.offset + k]
        }
    }
}

proof fn patches_give_the_block(
  reading: Reading,
  number: Size,
  origin: Size,
  patches: [Patch],
  before: [u8],
) {
  require origin <= reading.update.size
  require every i in 0..patches.size {
    is_found(reading, number, origin, before.size, patches[i], i)
  }

  claim every i in 0..patches.size {
    is_row_of_rank(patches[i].offset, marks_in(reading, number), i)
      and gives(patches[i], reading.update[origin..], before, made_of(reading, number, before))
  }
}

spec fn has_room(size: Int, room: Int, marks: [Bool]) -> Bool {
  size <= block_size
    and size % page_size == 0
    and room >= size / row_size * entry_size
    and marks.size == pages.block_rows
}

// The size of an entry for each marked row of a block, and for each other one before `row`.
spec fn most_used(marks: [Bool], size: Int, row: Int) -> Int {
  done = min(row, size / row_size)
  (rank(marks, size / row_size) + done - rank(marks, done)) * entry_size
}

proof fn more_may_be_used(marks: [Bool], size: Size, low: Int, high: Int) {
  require 0 <= low <= high, size / row_size <= marks.size
  claim most_used(marks, size, low) <= most_used(marks, size, high) <= size / row_size * entry_size
  claim if low < min(high, size / row_size) and not marks[low] {
    most_used(marks, size, low) + entry_size <= most_used(marks, size, high)
  }
}

proof fn unnamed_rows_are_unmarked(rows: RowMask, named: RowMask, marks: [Bool], index: Int) {
  require pages.is_mask_of(named, marks, index)
  claim every row in 0..32 {
    has_bit(rows & ~named, row) == (has_bit(rows, row) and not marks[32 * index + row])
  }
}

spec fn are_copied(
  was: [u8],
  block: [u8],
  source: [u8],
  index: Int,
  rows: RowMask,
  limit: Int,
) -> Bool {
  was.size == block.size and source.size == page_size and limit <= 32 and every i in 0..block.size {
    place = i - index * page_size
    block[i]
      == if 0 <= place < limit * row_size and has_bit(rows, place / row_size) {
        source[place]
      } else {
        was[i]
      }
  }
}

spec fn is_reverted(
  was: [u8],
  block: [u8],
  before: [u8],
  stale: [RowMask],
  named: [RowMask],
  limit: Int,
) -> Bool {
  was.size == block.size
    and before.size == block.size
    and block.size <= block_size
    and stale.size == block_pages
    and named.size == block_pages
    and every i in 0..block.size {
      index = i / page_size
      rows = stale[index] & ~named[index]
      block[i]
        == if index < limit and rows != 0 and has_bit(rows, i % page_size / row_size) {
          before[i]
        } else {
          was[i]
        }
    }
}

proof fn block_is_patched(
  reading: Reading,
  number: Size,
  stale: [RowMask],
  named: [RowMask],
  before: [u8],
  was: [u8],
  patched: [u8],
  block: [u8],
) {
  spec marks = marks_in(reading, number)

  require pages.cover_differences(stale, before, was), is_block(reading, number, block.size)
  require is_reverted(patched, block, before, stale, named, block_pages)
  require every index in 0..block_pages { pages.is_mask_of(named[index], marks, index) }
  require every i in 0..block.size {
    patched[i] == if marks[i / row_size] { made_of(reading, number, before)[i] } else { was[i] }
  }

  claim every i in 0..block.size { block[i] == reading.byte(number * block_size + i, before[i]) }
  claim pages.cover_differences(named, before, block)

  prove every i in 0..block.size {
    block[i] == reading.byte(number * block_size + i, before[i])
      and (block[i] == before[i] or has_bit(named[i / page_size], i % page_size / row_size))
  } by {
    unnamed_rows_are_unmarked(stale[i / page_size], named[i / page_size], marks, i / page_size)
    prove marks[i / row_size] == reading.has_row((number * block_size + i) / row_size)
  }

  prove every index in block.size / page_size..block_pages { named[index] == 0 } by {
    blank_pages_have_no_rank(reading, number, index, index + 1)
  }
}

// The rows before `limit` that a full state names have their bytes.
spec fn are_set(reading: Reading, number: Size, block: [u8], limit: Int) -> Bool {
  block.size <= block_size and every i in 0..block.size {
    if i < limit * row_size and marks_in(reading, number)[i / row_size] {
      block[i] == reading.byte(number * block_size + i, 0)
    }
  }
}

// All of those have, and so have the other rows of the first `count` pages.
spec fn is_replaced(reading: Reading, number: Size, block: [u8], count: Int) -> Bool {
  block.size <= block_size and every i in 0..block.size {
    if i < count * page_size or marks_in(reading, number)[i / row_size] {
      block[i] == reading.byte(number * block_size + i, 0)
    }
  }
}

proof fn page_is_cleared(
  reading: Reading,
  number: Size,
  was: [u8],
  block: [u8],
  index: Size,
  occupied: RowMask,
  named: RowMask,
) {
  spec marks = marks_in(reading, number)

  require is_replaced(reading, number, was, index), (index + 1) * page_size <= was.size
  require pages.is_mask_of(named, marks, index)
  require every row in 0..32 {
    has_bit(occupied, row) == not pages.agree_on_row(blank_page, was.chunk(index, page_size), row)
  }

  require are_copied(was, block, blank_page, index, occupied & ~named, 32)

  claim is_replaced(reading, number, block, index + 1)

  prove every i in index * page_size..(index + 1) * page_size {
    block[i] == reading.byte(number * block_size + i, 0)
  }
}

spec fn is_pick(pick: u8, changed: u16, k: masks.Lane16) -> Bool {
  if has_bit(changed, k) { pick == 16 - (changed >> k).count_ones() } else { pick >= 0x80 }
}

spec fn half_pick(mask: u8, bit: Int) -> u8 {
  require 0 <= bit < 8

  if has_bit(mask, bit) { u8(16 - (mask >> bit).count_ones()) } else { 0xc0 }
}

spec fn low_pick(mask: u8, k: masks.Lane16) -> u8 {
  if k < 8 { half_pick(mask, k) } else { 0 }
}

spec fn high_pick(mask: u8, k: masks.Lane16) -> u8 {
  if k < 8 { u8.wrap(-mask.count_ones()) } else { half_pick(mask, k - 8) }
}

proof fn low_picks_are_listed(mask: Int, k: Int) {
  require 0 <= mask < 256, 0 <= k < 16
  claim low_picks[mask][k] == low_pick(u8(mask), k)
}

proof fn high_picks_are_listed(mask: Int, k: Int) {
  require 0 <= mask < 256, 0 <= k < 16
  claim high_picks[mask][k] == high_pick(u8(mask), k)
}

proof fn halves_add_up(changed: u16, k: Int) {
  require 0 <= k < 16
  claim is_pick(
    low_pick(u8(Int(changed) & 0xff), k) +% high_pick(u8(Int(changed) >> 8), k),
    changed,
    k,
  )
}
