// The bytes that stand for the differences between two worlds, for proofs. encode.stet is proved to
// write just these, and `reads_back` says that they mean what they should.

part proofs/difference

import leb128
import masks
import ./format { Bookmark, Reading, byte_at, ones_below }
import ./header { Header }
import ./match_id { MatchId }
import ./pages { RowMask, block_rows, page_size, row_size }
import ./ring { Tick }

// A world is all zeros past its end. Rows and pages count from its start.
pub spec data Difference { before: List<u8>, after: List<u8> }

// Whether some bytes are a match's whole update that brings a player from `baseline` to `tick`.
pub spec fn Difference.is_sent_as(
  self,
  bytes: [u8],
  match_id: MatchId,
  tick: Tick,
  baseline: Tick?,
) -> Bool {
  opaque

  // No real buffer is longer than this, and the checksum can only be taken of one that's real.
  if bytes.size > 1 << 48 or bytes.size != header.size + @bytes().size { return false }
  checksum = header.update_checksum(header.checksum_for(tick, @after), baseline, match_id, @bytes())
  header.parse(bytes) == Header { tick, baseline, match_id, checksum }
    and bytes[header.size..] == @bytes()
}

// Any player who has the one world gets exactly the other.
pub proof fn reads_back(update: [u8], before: [u8], after: [u8]) {
  spec reading = Reading { update, world_size: after.size }

  require before.size == after.size, after.size <= 1 << 48, update.size >= header.size
  require update[header.size..] == Difference { before, after }.bytes()

  claim reading.is_well_formed() and reading.applied_to(before) == after

  difference = Difference { before, after }
  pages_read_back(reading, difference, difference.page_count())
  prove every i in 0..after.size { reading.byte(i, before[i]) == after[i] } by {
    byte_reads_back(reading, difference, i)
  }
}

pub spec fn Difference.bytes(self) -> List<u8> {
  opaque

  claim result.size == @size_before(32 * @page_count())

  @bytes_before(32 * @page_count())
}

pub spec fn Difference.page_count(self) -> Int { @after.size.ceil_div(page_size) }

spec fn Difference.bytes_before(self, row: Int) -> List<u8> {
  opaque

  decreases row
  claim result.size == @size_before(row)

  if row <= 0 { return [] }
  head = if row % 32 == 1 { @head(row / 32) } else { [] }
  @bytes_before(row - 1) + head + @body(row - 1)
}

pub spec fn Difference.size_before(self, row: Int) -> Int {
  opaque

  decreases row
  claim 0 <= result <= max(row * (2 + row_size) + (row + 31) / 32 * (leb128.max_size + 4), 0)

  if row <= 0 { return 0 }
  head_size = if row % 32 == 1 { @head(row / 32).size } else { 0 }
  @size_before(row - 1) + head_size + @body(row - 1).size
}

// Where a row's body is.
pub spec fn Difference.start_of(self, row: Int) -> Int {
  @size_before(row) + if row % 32 == 0 { @head(row / 32).size } else { 0 }
}

// What comes before a page's rows.
pub spec fn Difference.head(self, page: Int) -> List<u8> {
  opaque

  claim result.size <= leb128.max_size + 4 and result.is_empty() == (@rows(page) == 0)

  if @rows(page) == 0 {
    []
  } else {
    number_bytes(page - @next_page(page)) + @rows(page).le_bytes()
  }
}

pub spec fn number_bytes(number: Int) -> List<u8> {
  claim 1 <= result.size <= leb128.max_size

  if 0 <= number <= 1 << 56 { leb128.encoding(number) } else { [0] }
}

// The page after the last one that differs, among those before `page`.
pub spec fn Difference.next_page(self, page: Int) -> Int {
  decreases page
  claim 0 <= result <= max(page, 0)

  if page <= 0 { 0 } else if @rows(page - 1) != 0 { page } else { @next_page(page - 1) }
}

pub spec fn Difference.body(self, row: Int) -> List<u8> {
  opaque

  claim result.size == if @changed(row) == 0 { 0 } else { 2 + @changed(row).count_ones() }

  if @changed(row) == 0 { [] } else { row_bytes(@changed(row), @values(row)) }
}

pub spec fn row_bytes(changed: u16, values: [u8]) -> List<u8> {
  opaque

  claim result.size == 2 + changed.count_ones()

  changed.le_bytes() + packed(changed, values, row_size)
}

// Those of the first `count` values that have a bit in the mask.
spec fn packed(changed: u16, values: [u8], count: Int) -> List<u8> {
  require 0 <= count <= row_size
  decreases count
  claim result.size == ones_below(changed, count)

  if count == 0 { return [] }
  proof one_more_bit(changed, count - 1)
  rest = packed(changed, values, count - 1)
  if has_bit(changed, count - 1) { rest + [byte_at(values, count - 1)] } else { rest }
}

// A row's new bytes.
pub spec fn Difference.values(self, row: Int) -> List<u8> { row_of(@after, row) }

pub spec fn row_of(world: [u8], row: Int) -> List<u8> {
  opaque

  claim result.size == row_size
    and every k in 0..row_size { result[k] == byte_at(world, row * row_size + k) }

  range_list(0, row_size).map(k => byte_at(world, row * row_size + k))
}

// A bit for each of a row's bytes that differs.
pub spec fn Difference.changed(self, row: Int) -> u16 {
  opaque

  claim every k in 0..row_size {
    has_bit(result, k) == (row_of(@before, row)[k] != row_of(@after, row)[k])
  }

  masks.bitmask_x16(k => row_of(@before, row)[k] != row_of(@after, row)[k])
}

// A bit for each of a page's rows that differs.
pub spec fn Difference.rows(self, page: Int) -> RowMask {
  opaque

  claim every k in 0..32 { has_bit(result, k) == (@changed(32 * page + k) != 0) }

  masks.bitmask_x32(k => @changed(32 * page + k) != 0)
}

// For each of a block's rows, whether it differs.
pub spec fn Difference.marks(self, block: Int) -> List<Bool> {
  opaque

  claim result.size == block_rows
  claim every row in 0..block_rows { result[row] == (@changed(block * block_rows + row) != 0) }

  range_list(0, block_rows).map(row => @changed(block * block_rows + row) != 0)
}

// Whether some bytes are a world's from `start` on, with zeros past its end.
pub spec fn is_copy_of(bytes: [u8], world: [u8], start: Int) -> Bool {
  every i in 0..bytes.size { bytes[i] == byte_at(world, start + i) }
}
