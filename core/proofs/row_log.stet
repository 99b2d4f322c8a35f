// Why a RowLog's parts always fit, and never overlap.

part of row_log

// Where the parts are, without their bytes.
spec data Layout {
  parts: List<Span>,
  first: Int,
  count: Int,
  wrapped: Int,
  largest_part: Int,
  largest_gap: Int,
  capacity: Int,
}

spec fn RowLog.layout(self) -> Layout {
  Layout {
    parts: @parts,
    first: @first,
    count: @count,
    wrapped: @wrapped,
    largest_part: @largest_part,
    largest_gap: @largest_gap,
    capacity: @entries.size,
  }
}

spec fn RowLog.is_held_in(self, bytes: [u8]) -> Bool {
  @layout().holds(bytes, @queued)
    and are_queued(@lists, @queued, @block_count)
    and @parts.size == @max_lists * @block_count
    and @max_lists > 0
    and @lists.size <= @max_lists
}

spec fn Layout.span(self, position: Int) -> Span {
  index = if @first + position < @parts.size {
    @first + position
  } else {
    @first + position - @parts.size
  }

  if 0 <= index < @parts.size { @parts[index] } else { Span { start: 0, end: 0 } }
}

inline spec fn Layout.start(self, position: Int) -> Int { @span(position).start }

inline spec fn Layout.end(self, position: Int) -> Int { @span(position).end }

spec fn Layout.has_sizes(self) -> Bool {
  0 <= @wrapped <= @count <= @parts.size
    and 0 <= @first
    and (@first == 0 or @first < @parts.size)
    and 0 <= @largest_part <= @largest_gap
    and @capacity == @parts.size * @largest_part + @largest_gap
}

// The parts make one run, or two with the older above the newer.
spec fn Layout.is_in_runs(self) -> Bool {
  @has_sizes()
    and (every p in 0..@count {
      @start(p) <= @end(p) <= min(@start(p) + @largest_part, @capacity)
    })
    and (every p in 0..@count {
      every q in 0..@count {
        if q == p + 1 and q != @wrapped { @start(q) == @end(p) }
      }
    })
    and if 0 < @wrapped < @count { @start(@wrapped) == 0 and @end(@count - 1) <= @start(0) }
}

spec fn Layout.holds(self, bytes: [u8], queued: [List<u8>]) -> Bool {
  @is_in_runs()
    and bytes.size == @capacity
    and queued.size == @count
    and every p in 0..@count { lies_at(bytes, queued[p], @span(p)) }
}

spec fn lies_at(bytes: [u8], part: [u8], span: Span) -> Bool {
  part.size == span.end - span.start
    and span.end <= bytes.size
    and every i in 0..part.size { part[i] == bytes[span.start + i] }
}

// A part of any size could go here next, without touching the others.
spec fn Layout.has_room_at(self, at: Int) -> Bool {
  @count < @parts.size
    and 0 <= at <= @capacity - @largest_part
    and at == (if @count == @wrapped { 0 } else { @end(@count - 1) })
    and (@wrapped == 0 or at + @largest_part <= @start(0))
    and every p in 0..@count { @end(p) <= at or at + @largest_part <= @start(p) }
}

spec fn Layout.is_shifted(self, before: Layout, moved: Int, shift: Int) -> Bool {
  identical(self, Layout { ..before, parts: @parts })
    and @parts.size == before.parts.size
    and every p in 0..@count {
      by = if p < moved { shift } else { 0 }
      @start(p) == before.start(p) + by and @end(p) == before.end(p) + by
    }
}

proof fn run_is_in_order(layout: Layout, low: Int, high: Int) {
  require layout.is_in_runs(), 0 <= low <= high < layout.count
  require high < layout.wrapped or layout.wrapped <= low
  decreases high - low
  claim layout.end(high) - layout.start(low) <= (high - low + 1) * layout.largest_part
  claim layout.start(low) <= layout.end(high)
  claim every p in low..high + 1 {
    layout.start(low) <= layout.start(p) and layout.end(p) <= layout.end(high)
  }

  if low < high { run_is_in_order(layout, low, high - 1) }
}

proof fn both_runs_fit(layout: Layout) {
  require layout.is_in_runs(), 0 < layout.wrapped < layout.count
  claim layout.end(layout.count - 1)
      + layout.end(layout.wrapped - 1)
      - layout.start(0)
      + layout.largest_gap
    <= layout.capacity
  claim every p in 0..layout.wrapped {
    layout.start(0) <= layout.start(p) <= layout.end(p) <= layout.end(layout.wrapped - 1)
  }

  run_is_in_order(layout, 0, layout.wrapped - 1)
  run_is_in_order(layout, layout.wrapped, layout.count - 1)
}

proof fn room_after_newest(layout: Layout) {
  require layout.is_in_runs(), layout.wrapped < layout.count < layout.parts.size
  require if layout.wrapped == 0 {
    layout.start(0) <= layout.largest_gap
  } else {
    layout.end(layout.count - 1) + layout.largest_part <= layout.start(0)
  }

  claim layout.has_room_at(layout.end(layout.count - 1))

  run_is_in_order(layout, layout.wrapped, layout.count - 1)
  if layout.wrapped > 0 { run_is_in_order(layout, 0, layout.wrapped - 1) }
}

proof fn oldest_parts_go(
  before: Layout,
  after: Layout,
  gone: Int,
  bytes: [u8],
  queued: [List<u8>],
) {
  require before.holds(bytes, queued), 0 <= gone <= before.count
  require identical(after, Layout {
    ..before,
    first: before.first
      + gone
      - if before.first + gone < before.parts.size { 0 } else { before.parts.size },
    count: before.count - gone,
    wrapped: max(before.wrapped - gone, 0),
  })

  claim after.holds(bytes, queued[gone..])

  if gone < before.wrapped { run_is_in_order(before, 0, gone) }
  prove every p in 0..after.count { after.span(p) == before.span(p + gone) }
}

proof fn newest_parts_go(before: Layout, after: Layout, bytes: [u8], queued: [List<u8>]) {
  require before.holds(bytes, queued), 0 <= after.count <= before.count
  require identical(after, Layout {
    ..before,
    count: after.count,
    wrapped: if before.wrapped < after.count { before.wrapped } else { 0 },
  })

  claim after.holds(bytes, queued[..after.count])

  if before.wrapped < after.count { run_is_in_order(before, after.count - 1, before.count - 1) }
}

proof fn part_is_added(
  before: Layout,
  after: Layout,
  at: Int,
  size: Int,
  bytes: [u8],
  written: [u8],
  queued: [List<u8>],
) {
  require before.holds(bytes, queued), before.has_room_at(at), 0 <= size <= before.largest_part
  require identical(after, Layout { ..before, parts: after.parts, count: before.count + 1 })
  require after.parts.size == before.parts.size, written.size == bytes.size
  require every p in 0..before.count { after.span(p) == before.span(p) }
  require after.start(before.count) == at, after.end(before.count) == at + size
  require every i in 0..bytes.size { at <= i < at + before.largest_part or written[i] == bytes[i] }
  claim after.holds(written, queued + [written[at..at + size]])
}

// `queued` has the parts of `lists` in the order that they were added.
spec fn are_queued(lists: [List<List<u8>>], queued: [List<u8>], blocks: Int) -> Bool {
  opaque
  if lists.is_empty() { return queued.is_empty() }
  lists[0].size <= blocks
    and (every age in 1..lists.size { lists[age].size == blocks })
    and queued.size == (lists.size - 1) * blocks + lists[0].size
    and every age in 0..lists.size {
      is_queued_at(lists[age], queued, (lists.size - 1 - age) * blocks)
    }
}

spec fn is_queued_at(list: [List<u8>], queued: [List<u8>], at: Int) -> Bool {
  0 <= at <= queued.size - list.size
    and every k in 0..list.size { identical(list[k], queued[at + k]) }
}

proof fn position_is_queued(
  lists: [List<List<u8>>],
  queued: [List<u8>],
  blocks: Int,
  age: Int,
  block: Int,
) {
  require are_queued(lists, queued, blocks),
    0 <= age < lists.size,
    0 <= block < blocks,
    lists[0].size == blocks

  spec position = queued.size - (age + 1) * blocks + block
  claim 0 <= (age + 1) * blocks <= queued.size and position < queued.size
  claim lists[age].size == blocks and lists[age][block] == queued[position]
}

proof fn newest_list_goes(lists: [List<List<u8>>], queued: [List<u8>], blocks: Int) {
  require are_queued(lists, queued, blocks), lists.size > 0, lists[0].size == blocks
  claim blocks <= queued.size and are_queued(lists[1..], queued[..queued.size - blocks], blocks)
  claim lists.size == 1 or lists[1].size == blocks
}
