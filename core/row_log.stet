// The last few lists of a world's rows, by age, which is 0 for the newest. A list has a part for
// each block.
//
// There's room for every row to be in every list, but the parts go round in as little of its start
// as they can. With a place of its own for each list, all of that room would become resident, since
// the system backs large lists with huge pages.

part proofs/row_log

import ./pages { Row, block_pages, row_size }

// An entry is 2 bytes that say where the row starts in its block, and then the row.
pub const entry_size = 2 + row_size

data Span { start: Size, end: Size }

// `parts` is a queue of `count` parts, whose oldest is at `first`. They lie end to end in
// `entries`, except that the oldest `wrapped` of them may lie above the rest, which then start
// at 0. A part that's being written starts at `room_start`.
//
// For proofs, `lists` has the parts' bytes by age and then by block, and `queued` has them oldest
// first. `settled` is `entries` as it was before the part that's being written.
pub type RowLog {
  pub readonly block_count: Size,
  pub readonly max_lists: Size,
  pub readonly largest_part: Size,
  largest_gap: Size,
  entries: List<u8>,
  parts: List<Span>,
  first: Size = 0,
  count: Size = 0,
  wrapped: Size = 0,
  room_start: Size = 0,
  pub readonly lists: ProofOnly<List<List<List<u8>>>> = proof_only([]),
  queued: ProofOnly<List<List<u8>>> = proof_only([]),
  settled: ProofOnly<List<u8>> = proof_only([]),
}

pub fn RowLog.new(world_size: Size, max_lists: Size) -> RowLog {
  require max_lists > 0
  claim result.is_whole() and result.lists.is_empty()
  claim result.is_for(world_size) and result.max_lists == max_lists

  block_count = pages.blocks_for(world_size)
  largest_part = min(pages.count_for(world_size), block_pages) * 32 * entry_size
  largest_gap = (block_count + 1) * largest_part
  parts = List.filled(max_lists * block_count, Span { start: 0, end: 0 })
  entries = List.filled(parts.size * largest_part + largest_gap, u8(0))
  RowLog { block_count, max_lists, largest_part, largest_gap, entries, parts }
}

// Drops every list, so that the next goes at the start of the room.
pub fn RowLog.clear(edit self) {
  proved require @is_whole()
  claim never panics
  claim @is_whole() and @lists.is_empty()

  @first = 0
  @count = 0
  @wrapped = 0
  @lists = proof_only([])
  @queued = proof_only([])
}

pub spec fn RowLog.is_for(self, world_size: Size) -> Bool {
  @block_count == pages.blocks_for(world_size)
    and @largest_part == min(pages.count_for(world_size), block_pages) * 32 * entry_size
}

// The log holds `lists`, and each has all of its parts.
pub spec fn RowLog.is_whole(self) -> Bool {
  @is_between_parts() and (@lists.is_empty() or @lists[0].size == @block_count)
}

// The same, but the newest list may have parts still to come.
pub spec fn RowLog.is_between_parts(self) -> Bool {
  opaque
  @is_held_in(@entries) and (@wrapped == 0 or @wrapped < @count)
}

// The same, with `room` set aside for the next part. Nothing else has been written to.
pub spec fn RowLog.is_in_part(self) -> Bool {
  @is_held_in(@settled)
    and @lists.size > 0
    and @lists[0].size < @block_count
    and @layout().has_room_at(@room_start)
    and @entries.size == @settled.size
    and every i in 0..@entries.size {
      @room_start <= i < @room_start + @largest_part or @entries[i] == @settled[i]
    }
}

// A list has been added since then, and the oldest was dropped only if the log was full.
pub spec fn RowLog.has_one_more_than(self, before: RowLog) -> Bool {
  @lists.size == min(before.lists.size + 1, @max_lists)
    and @lists.size > 0
    and every age in 1..@lists.size { identical(@lists[age], before.lists[age - 1]) }
}

// Counts from the oldest part.
inline fn RowLog.part(self, position: Size) -> edit Span {
  index = @first + position
  @parts[if index < @parts.size { index } else { index - @parts.size }]
}

pub inline fn RowLog.entries_in(self, age: Size, block: Size) -> [u8] {
  proved require @is_whole(), age < @lists.size, block < @block_count
  claim never panics
  claim @lists[age].size == @block_count and result == @lists[age][block]

  proof position_is_queued(@lists, @queued, @block_count, age, block)
  part = @part(@count - (age + 1) * @block_count + block)
  @entries[part.start..part.end]
}

// Drops the oldest list if the log is full. A part for each block has to come next.
pub fn RowLog.start_list(edit self) {
  proved require @is_whole()
  claim never panics
  claim @is_between_parts()
  claim @has_one_more_than(old self) and @lists[0].is_empty()

  if @count > 0 and @count == @parts.size {
    spec before = @layout()
    @first += @block_count
    if @first >= @parts.size { @first -= @parts.size }
    @count -= @block_count
    @wrapped = max(@wrapped - @block_count, 0)
    proof oldest_parts_go(before, @layout(), @block_count, @entries, @queued)
    @queued = proof_only(@queued[@block_count..])
  }

  @lists = proof_only([[]] + @lists[..min(@lists.size, @max_lists - 1)])
}

// Sets aside `room` for all of a block's rows. `end_part` then says how many bytes of it were used.
pub fn RowLog.start_part(edit self) {
  proved require @is_between_parts(), @lists.size > 0, @lists[0].size < @block_count
  claim never panics
  claim @is_in_part()

  @room_start = @make_room()
  @settled = proof_only(@entries)
}

pub inline fn RowLog.room(self) -> edit [u8] { @entries[@room_start..@room_start + @largest_part] }

pub fn RowLog.end_part(edit self, size: Size) {
  require size <= @largest_part
  proved require @is_in_part()
  claim never panics
  claim @is_between_parts()
  claim @lists == (old @lists).with_item_at(0, old @lists[0] + [(old self).room()[..size]])

  spec before = @layout()
  spec bytes = @room()[..size]
  @part(@count) = Span { start: @room_start, end: @room_start + size }
  @count += 1
  proof part_is_added(before, @layout(), @room_start, size, @settled, @entries, @queued)
  @queued = proof_only(@queued + [bytes])
  @lists = proof_only(@lists.with_item_at(0, @lists[0] + [bytes]))
}

pub fn RowLog.drop_newest_list(edit self) {
  proved require @is_whole(), @lists.size > 0
  claim never panics
  claim @is_whole() and @lists == (old @lists)[1..]

  spec before = @layout()
  proof newest_list_goes(@lists, @queued, @block_count)
  @count -= @block_count
  if @wrapped >= @count { @wrapped = 0 }
  proof newest_parts_go(before, @layout(), @entries, @queued)
  @queued = proof_only(@queued[..@count])
  @lists = proof_only(@lists[1..])
}

// Returns where the next part goes.
fn RowLog.make_room(edit self) -> Size {
  proved require @layout().holds(@entries, @queued), @count < @parts.size
  proved require @wrapped == 0 or @wrapped < @count
  claim never panics
  claim @layout().holds(@entries, @queued) and @layout().has_room_at(result)
  claim @parts.size == old @parts.size

  if @count == 0 { return 0 }
  spec before = @layout()
  (oldest, end) = (@part(0).start, @part(@count - 1).end)
  prove oldest == before.start(0) and end == before.end(@count - 1)
  proof run_is_in_order(before, @wrapped, @count - 1)
  if @wrapped == 0 {
    if oldest < @gap_for(end - oldest) {
      proof room_after_newest(before)
      return end
    }

    @wrapped = @count
    return 0
  }

  if oldest - end < @largest_part {
    proof both_runs_fit(before)
    size = @part(@wrapped - 1).end - oldest
    shift = end + @gap_for(end + size) - oldest
    @entries.copy_items(oldest, oldest + shift, size)
    for position in 0..@wrapped {
      invariant @layout().is_shifted(before, position, shift)

      prove @layout().start(position) == before.start(position)
        and @layout().end(position) == before.end(position)
      edit part = @part(position)
      part = Span { start: part.start + shift, end: part.end + shift }
    }
  }

  // Whether or not the older parts had to move, they're now a whole part above the newest.
  proof room_after_newest(@layout())
  end
}

// The room to leave between the newest part and the oldest. It lets the lists grow a little before
// any have to be moved.
fn RowLog.gap_for(self, size_in_use: Size) -> Size {
  min(@largest_part + size_in_use / 16, @largest_gap)
}

pub inline fn write_entry(offset: u16, row: Row, edit entries: [u8], at: Size) {
  claim at + entry_size <= entries.size and entries.load_le16(at) == offset
  claim every k in 0..row_size { entries[at + 2 + k] == row[k] }
  claim every i in 0..at { entries[i] == (old entries)[i] }

  edit entry = entries[at..at + entry_size]
  entry.store_le16(0, offset)
  entry[2..].copy_from(row)
}
