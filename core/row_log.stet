// The last few lists of a world's rows, by age, which is 0 for the newest. A list has a part for
// each block.
//
// There's room for every row to be in every list, but the parts go round in as little of its start
// as they can. With a place of its own for each list, all of that room would become resident, since
// the system backs large lists with huge pages.

import ./pages { Row, block_pages, row_size }

// An entry is 2 bytes that say where the row starts in its block, and then the row.
pub const entry_size = 2 + row_size

data Span { start: Size, end: Size }

// `parts` is a queue of `count` parts, whose oldest is at `first`. They lie end to end in
// `entries`, except that the oldest `wrapped` of them may lie above the rest, which then start
// at 0.
pub type RowLog {
  pub readonly block_count: Size,
  largest_part: Size,
  largest_gap: Size,
  entries: List<u8>,
  parts: List<Span>,
  first: Size = 0,
  count: Size = 0,
  wrapped: Size = 0,
}

pub fn RowLog.new(world_size: Size, max_lists: Size) -> RowLog {
  page_count = pages.count_for(world_size)
  largest_part = min(page_count, block_pages) * 32 * entry_size
  largest_list = page_count * 32 * entry_size
  RowLog {
    block_count: pages.blocks_for(world_size),
    largest_part,
    largest_gap: largest_part + largest_list,
    entries: List.filled((max_lists + 1) * largest_list + 2 * largest_part, u8(0)),
    parts: List.filled(max_lists * pages.blocks_for(world_size), Span { start: 0, end: 0 }),
  }
}

// Counts from the oldest part.
inline fn RowLog.part(self, position: Size) -> edit Span {
  index = @first + position
  @parts[if index < @parts.size { index } else { index - @parts.size }]
}

pub inline fn RowLog.entries_in(self, age: Size, block: Size) -> [u8] {
  part = @part(@count - (age + 1) * @block_count + block)
  @entries[part.start..part.end]
}

// `visit` gets where each row starts in the block, and its bytes.
pub inline fn RowLog.each_in(self, age: Size, block: Size, visit: fn(Size, Row)) {
  entries = @entries_in(age, block)
  var at: Size = 0
  while at <= entries.size - entry_size {
    visit(entries.load_le16(at), pages.row_at(entries, at + 2))
    at += entry_size
  }
}

// Drops the oldest list if the log is full. A part for each block has to come next.
pub fn RowLog.start_list(edit self) {
  if @count == 0 or @count < @parts.size { return }
  @first = (@first + @block_count) % @parts.size
  @count -= @block_count
  @wrapped = max(@wrapped - @block_count, 0)
}

// Lends room for all of a block's rows. `end_part` then says how many bytes of it were used.
pub fn RowLog.start_part(edit self) -> edit [u8] {
  start = @make_room()
  @part(@count) = Span { start, end: start }
  @count += 1
  @entries[start..start + @largest_part]
}

pub fn RowLog.end_part(edit self, size: Size) {
  require size <= @largest_part

  @part(@count - 1).end += size
}

pub fn RowLog.drop_newest_list(edit self) {
  @count -= @block_count
  if @wrapped >= @count { @wrapped = 0 }
}

// Returns where the next part goes.
fn RowLog.make_room(edit self) -> Size {
  if @count == 0 { return 0 }
  (oldest, end) = (@part(0).start, @part(@count - 1).end)
  if @wrapped == 0 {
    if oldest < @gap_for(end - oldest) { return end }
    @wrapped = @count
    return 0
  }

  if oldest - end < @largest_part {
    size = @part(@wrapped - 1).end - oldest
    shift = end + @gap_for(end + size) - oldest
    @entries.copy_items(oldest, oldest + shift, size)
    for position in 0..@wrapped {
      edit part = @part(position)
      part = Span { start: part.start + shift, end: part.end + shift }
    }
  }

  end
}

// The room to leave between the newest part and the oldest. It lets the lists grow a little before
// any have to be moved.
fn RowLog.gap_for(self, size_in_use: Size) -> Size {
  min(@largest_part + size_in_use / 16, @largest_gap)
}

pub inline fn write_entry(offset: u16, row: Row, edit entries: [u8], at: Size) {
  edit entry = entries[at..at + entry_size]
  entry.store_le16(0, offset)
  entry[2..].copy_from(row)
}
