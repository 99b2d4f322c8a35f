// What an update's differences mean, for proofs. The format is at the top of encode.stet, and
// decode.stet is proved to read any bytes at all just as this does.

import leb128
import ./header
import ./pages { RowMask, page_size, row_size }

// An update, header and all, as it's read by a player whose world has that size.
pub spec data Reading { update: List<u8>, world_size: Int }

// Whether its pages are whole and inside the world, with nothing left over.
pub spec fn Reading.is_well_formed(self) -> Bool {
  @bookmark(@world_size.ceil_div(page_size)).at == @update.size
}

// The world that it makes of its baseline.
pub spec fn Reading.applied_to(self, baseline: [u8]) -> List<u8> {
  opaque

  claim result.size == baseline.size
  claim every i in 0..result.size { result[i] == @byte(i, baseline[i]) }

  range_list(0, baseline.size).map(i => @byte(i, baseline[i]))
}

// What it makes of the world's byte `i`, if that was `before` in the baseline.
pub spec fn Reading.byte(self, i: Int, before: u8) -> u8 {
  require i >= 0

  row = i / row_size
  if @has_row(row) { patched(@update, @start_of(row), i % row_size, before) } else { before }
}

// These two count rows from the world's start.
pub spec fn Reading.has_row(self, row: Int) -> Bool { has_bit(@rows(row / 32), row % 32) }

pub spec fn Reading.start_of(self, row: Int) -> Int {
  row_start(@update, @rows_start(row / 32), @rows(row / 32), row % 32)
}

// A page's row mask, which is 0 if the update doesn't have that page.
pub spec fn Reading.rows(self, page: Int) -> RowMask {
  opaque
  if @is_next(@bookmark(page), page) { rows_at(@update, @rows_start(page) - 4) } else { 0 }
}

pub spec fn Reading.rows_start(self, page: Int) -> Int {
  opaque
  at = @bookmark(page).at
  at + number_size(@update, at) + 4
}

// A place between an update's pages. `next_page` is the one after the last that was read.
pub spec data Bookmark { at: Int, next_page: Int }

// How far reading has got, once it has dealt with the world's first `count` pages. It gets no
// further than a page that's malformed.
pub spec fn Reading.bookmark(self, count: Int) -> Bookmark {
  opaque

  decreases count

  if count <= 0 { return Bookmark { at: header.size, next_page: 0 } }
  mark = @bookmark(count - 1)
  if not @is_next(mark, count - 1) { return mark }
  start = mark.at + number_size(@update, mark.at) + 4
  Bookmark { at: row_start(@update, start, rows_at(@update, start - 4), 32), next_page: count }
}

// Whether what follows a bookmark is that page, whole and inside the world.
pub spec fn Reading.is_next(self, mark: Bookmark, page: Int) -> Bool {
  start = mark.at + number_size(@update, mark.at) + 4
  number_size(@update, mark.at) > 0
    and mark.next_page + number_at(@update, mark.at) == page
    and page * page_size < @world_size
    and are_whole(@update, start, rows_at(@update, start - 4), @world_size - page * page_size)
}

// Whether all of a page's rows are there, and they only set its first `room` bytes.
pub spec fn are_whole(update: [u8], start: Int, rows: RowMask, room: Int) -> Bool {
  row_start(update, start, rows, 32) <= update.size and every row in 0..32 {
    if has_bit(rows, row) {
      is_within(changed_at(update, row_start(update, start, rows, row)), room - row * row_size)
    }
  }
}

pub spec fn is_within(changed: u16, room: Int) -> Bool {
  every k in 0..row_size { k < room or not has_bit(changed, k) }
}

// Where a page's rows before `row` end, if its first starts at `start`.
pub spec fn row_start(update: [u8], start: Int, rows: RowMask, row: Int) -> Int {
  decreases row
  claim start <= result <= start + max(row, 0) * (2 + row_size)

  if row <= 0 { return start }
  at = row_start(update, start, rows, row - 1)
  if has_bit(rows, row - 1) { row_end(update, at) } else { at }
}

pub spec fn row_end(update: [u8], at: Int) -> Int {
  claim at + 2 <= result <= at + 2 + row_size

  at + 2 + changed_at(update, at).count_ones()
}

// What the row that starts at `at` makes of its byte `k`.
pub spec fn patched(update: [u8], at: Int, k: Int, before: u8) -> u8 {
  changed = changed_at(update, at)
  if has_bit(changed, k) { byte_at(update, at + 2 + ones_below(changed, k)) } else { before }
}

pub spec fn ones_below(changed: u16, k: Int) -> Int {
  changed.count_ones() - if 0 <= k < 16 { (changed >> k).count_ones() } else { 0 }
}

// Each of these is 0 if the update doesn't have all that it would read.
pub spec fn byte_at(update: [u8], at: Int) -> u8 {
  if 0 <= at < update.size { update[at] } else { 0 }
}

pub spec fn changed_at(update: [u8], at: Int) -> u16 {
  if 0 <= at <= update.size - 2 { update.load_le16(at) } else { 0 }
}

pub spec fn rows_at(update: [u8], at: Int) -> RowMask {
  if 0 <= at <= update.size - 4 { update.load_le32(at) } else { 0 }
}

pub spec fn number_size(update: [u8], at: Int) -> Int {
  claim 0 <= result <= leb128.max_size

  if 0 <= at < update.size { leb128.end(update[at..], 0) } else { 0 }
}

pub spec fn number_at(update: [u8], at: Int) -> Int {
  claim result >= 0

  if 0 <= at < update.size { Int(leb128.first(update[at..])) } else { 0 }
}

pub proof fn rows_are_in_order(update: [u8], start: Int, rows: RowMask, low: Int, high: Int) {
  require 0 <= low <= high
  decreases high
  claim row_start(update, start, rows, low) <= row_start(update, start, rows, high)
  claim if every row in low..high { not has_bit(rows, row) } {
    row_start(update, start, rows, low) == row_start(update, start, rows, high)
  }

  if low < high { rows_are_in_order(update, start, rows, low, high - 1) }
}

// A row ends inside its page, just where the page's next row starts.
pub proof fn next_row_follows(update: [u8], start: Int, rows: RowMask, row: Int) {
  require has_bit(rows, row)

  spec end = row_end(update, row_start(update, start, rows, row))
  claim row < 32 and end <= row_start(update, start, rows, 32)
  claim end == row_start(update, start, rows, min(pages.next_bit(rows, row + 1), 32))

  rows_are_in_order(update, start, rows, row + 1, 32)
  rows_are_in_order(update, start, rows, row + 1, min(pages.next_bit(rows, row + 1), 32))
}

pub proof fn pages_are_skipped(reading: Reading, low: Int, high: Int) {
  require 0 <= low <= high
  require every page in low..high { not reading.is_next(reading.bookmark(low), page) }
  decreases high
  claim reading.bookmark(high) == reading.bookmark(low)
  claim every page in low..high { reading.rows(page) == 0 }

  if low < high { pages_are_skipped(reading, low, high - 1) }
}
