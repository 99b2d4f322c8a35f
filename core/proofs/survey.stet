// Why one pass back through the ring finds the differences from every age.

part of survey

spec fn is_at<T: Exact + Equal>(items: [T], some_of_them: [T], at: Int) -> Bool {
  0 <= at <= items.size - some_of_them.size
    and every i in at..at + some_of_them.size { items[i] == some_of_them[i - at] }
}

spec fn Listing.count(self) -> Int { rank(@marks(), block_rows) }

spec fn Listing.width(self) -> Int { (@count() + group_size - 1) / group_size * group_size }

spec fn Listing.row(self, place: Int) -> Int { pages.row_of_rank(@marks(), place, block_rows) }

spec fn Listing.offsets(self) -> List<u16> {
  opaque

  claim result.size == @count() and every i in 0..result.size { result[i] == @row(i) * row_size }

  range_list(0, @count()).map(i => u16(@row(i) * row_size))
}

spec fn Listing.values(self) -> List<u8> {
  opaque

  claim result.size == @count() * row_size and every i in 0..result.size {
    result[i] == @newest(@row(i / row_size) * row_size + i % row_size)
  }

  range_list(0, @count() * row_size).map(i => @newest(@row(i / row_size) * row_size + i % row_size))
}

spec fn Listing.newest(self, offset: Int) -> u8 {
  format.byte_at(@worlds.get(0) else [], @number * block_size + offset)
}

spec fn Listing.mask(self, age: Int, place: Int) -> u16 {
  if place < @count() {
    ~@between(age, 0).changed(@number * block_rows + @row(place))
  } else {
    all_same
  }
}

spec fn Listing.masks(self, age: Int) -> List<u16> {
  opaque

  claim result.size == @width() and every i in 0..result.size { result[i] == @mask(age, i) }

  range_list(0, @width()).map(i => @mask(age, i))
}

// The masks of each age from 1 to `last`, end to end.
spec fn Listing.all_masks(self, last: Int) -> List<u16> {
  opaque

  decreases last
  claim if last >= 0 { result.size == last * @width() }

  if last <= 0 { [] } else { @all_masks(last - 1) + @masks(last) }
}

spec fn Listing.union(self, index: Int, ticks: Int) -> RowMask {
  decreases ticks

  if ticks <= 0 {
    0
  } else {
    @union(index, ticks - 1) | @between(ticks, ticks - 1).rows(@number * block_pages + index)
  }
}

spec fn Listing.is_in(
  self,
  offsets: [u16],
  values: [u8],
  same: [u16],
  start: Int,
  end: Int,
) -> Bool {
  end == start + @width()
    and end <= offsets.size
    and is_at(offsets, @offsets(), start)
    and is_at(values, @values(), start * row_size)
    and is_at(same, @all_masks(@reach), @reach * start)
}

spec fn Survey.has_blocks(self, worlds: [List<u8>], count: Int) -> Bool {
  count < @starts.size and every number in 0..count {
    Listing { worlds, reach: @reach, number }.is_in(
      @offsets,
      @values,
      @same,
      @starts[number],
      @starts[number + 1],
    )
  }
}

spec fn Listing.has_frames(self, frames: [Frame]) -> Bool {
  frames.size == @reach and @number >= 0 and every age in 0..frames.size {
    frames[age].own_rows.size >= (@number + 1) * block_pages
      and every page in @number * block_pages..(@number + 1) * block_pages {
        frames[age].own_rows[page] == @between(age + 1, age).rows(page)
      }
  }
}

spec fn Listing.has_log(self, log: RowLog) -> Bool {
  log.is_whole()
    and @reach <= log.lists.size
    and 0 <= @number < log.block_count
    and every age in 0..@reach {
      @number < log.lists[age].size
        and ring.is_part_for(@between(age + 1, age), @number, log.lists[age][@number])
    }
}

spec fn Listing.has_block(self, block: [u8]) -> Bool {
  (every i in 0..block.size { block[i] == @newest(i) })
    and every row in block.size / row_size..block_rows { not @marks()[row] }
}

spec fn Listing.has_places(self, places: [Place; block_rows], count: Int) -> Bool {
  every i in 0..count { places[@row(i)] == i }
}

proof fn listing_is_of_ring(listing: Listing, states: Ring) {
  require states.is_sound(),
    identical(listing.worlds, states.worlds),
    1 <= listing.reach < states.size
  require 0 <= listing.number < states.rows.block_count

  spec block = pages.block_of(states.newest, listing.number)
  claim listing.has_frames(states.frames[..listing.reach]) and listing.has_log(states.rows)
  claim listing.has_block(block) and listing.count() <= block.size / row_size

  prove every row in block.size / row_size..block_rows { not listing.marks()[row] } by {
    nothing_changes_past_the_end(listing, row, listing.reach)
  }

  pages.rank_rises(listing.marks(), block.size / row_size, block_rows)
}

proof fn nothing_changes_past_the_end(listing: Listing, row: Int, ticks: Int) {
  require ticks < listing.worlds.size
  require every age in 0..listing.worlds.size {
    listing.worlds[age].size <= listing.number * block_size + row * row_size
  }

  decreases ticks
  claim not listing.has_changed(row, ticks)

  if ticks > 0 { nothing_changes_past_the_end(listing, row, ticks - 1) }
}

proof fn union_is_marked(listing: Listing, index: Int, ticks: Int) {
  decreases ticks
  claim every row in 32 * index..32 * index + 32 {
    listing.has_changed(row, ticks) == has_bit(listing.union(index, ticks), row - 32 * index)
  }

  if ticks > 0 { union_is_marked(listing, index, ticks - 1) }
}

proof fn blank_pages_have_no_rank(rows: [RowMask], marks: [Bool], low: Int, high: Int) {
  require 0 <= low <= high <= rows.size, marks.size == 32 * rows.size
  require every index in low..high {
    rows[index] == 0 and pages.is_mask_of(rows[index], marks, index)
  }

  claim rank(marks, 32 * high) == rank(marks, 32 * low)

  prove every row in 32 * low..32 * high { not marks[row] } by { prove rows[row / 32] == 0 }
}

proof fn row_is_listed(listing: Listing, row: Int) {
  require 0 <= row < block_rows, listing.marks()[row]
  claim rank(listing.marks(), row) < listing.count()
    and listing.row(rank(listing.marks(), row)) == row

  pages.rank_rises(listing.marks(), row, block_rows)
  pages.rank_is_unique(listing.marks(), row)
}

proof fn change_is_remembered(listing: Listing, row: Int, ticks: Int, more: Int) {
  require ticks <= more, listing.has_changed(row, ticks)
  decreases more - ticks
  claim listing.has_changed(row, more)

  if ticks < more { change_is_remembered(listing, row, ticks, more - 1) }
}

proof fn entry_is_listed(listing: Listing, age: Int, entries: [u8], at: Int) {
  spec step = listing.between(age + 1, age)
  spec marks = step.marks(listing.number)

  require 0 <= age < listing.reach, ring.is_part_for(step, listing.number, entries)
  require 0 <= at <= entries.size - entry_size, at % entry_size == 0

  spec row = Int(entries.load_le16(at)) / row_size
  claim marks[row] and rank(marks, row) == at / entry_size
  claim every other in 0..block_rows {
    if marks[other] and rank(marks, other) == at / entry_size { other == row }
  }

  claim rank(listing.marks(), row) < listing.count()
    and listing.row(rank(listing.marks(), row)) == row
  claim entries[at + 2..at + entry_size] == row_of(step.before, listing.number * block_rows + row)

  position = at / entry_size
  entry = entries[position * entry_size..(position + 1) * entry_size]
  prove ring.is_entry_for(step, listing.number, entry, position)
  pages.rank_is_unique(marks, row)
  change_is_remembered(listing, row, age + 1, listing.reach)
  row_is_listed(listing, row)
}

proof fn mask_is_right(listing: Listing, age: Int, place: Int, before: Row, after: Row, mask: u16) {
  spec row = listing.number * block_rows + listing.row(place)
  spec change = listing.between(age, 0)

  require 0 <= place < listing.count(), before == row_of(change.before, row)
  require every k in 0..row_size { after[k] == listing.values()[place * row_size + k] }
  require every k in 0..row_size { has_bit(mask, k) == (before[k] == after[k]) }

  claim mask == listing.masks(age)[place]

  prove after == row_of(change.after, row)
}

proof fn step_changes_nothing(listing: Listing, age: Int, row: Int) {
  claim if listing.between(age + 1, age).changed(row) == 0 {
    listing.between(age + 1, 0).changed(row) == listing.between(age, 0).changed(row)
  }
}

proof fn masks_follow(listing: Listing, age: Int) {
  require age >= 0
  claim listing.all_masks(age + 1) == listing.all_masks(age) + listing.masks(age + 1)
  claim if age == 0 {
    every i in 0..listing.width() { listing.masks(0)[i] == all_same }
  } else {
    is_at(listing.all_masks(age), listing.masks(age), age * listing.width() - listing.width())
  }

  prove every i in 0..listing.width() { listing.masks(0)[i] == all_same } by {
    difference.row_is_unchanged(listing.between(0, 0), listing.number * block_rows + listing.row(i))
  }
}

proof fn block_is_added(was: Survey, now: Survey, worlds: [List<u8>], number: Size) {
  require was.has_blocks(worlds, number), now.reach == was.reach, number + 1 < now.starts.size

  spec start = was.starts[number]

  require every earlier in 0..number + 1 {
    now.starts[earlier] == was.starts[earlier] and was.starts[earlier] <= start
  }

  require now.offsets.size == was.offsets.size,
    now.values.size == was.values.size,
    now.same.size == was.same.size
  require every i in 0..min(start, now.offsets.size) { now.offsets[i] == was.offsets[i] }
  require every i in 0..min(start * row_size, now.values.size) { now.values[i] == was.values[i] }
  require every i in 0..min(now.reach * start, now.same.size) { now.same[i] == was.same[i] }

  claim now.has_blocks(worlds, number)

  prove every earlier in 0..number {
    Listing { worlds, reach: now.reach, number: earlier }.is_in(
      now.offsets,
      now.values,
      now.same,
      now.starts[earlier],
      now.starts[earlier + 1],
    )
  }
}

proof fn masks_are_among_all(listing: Listing, age: Int, last: Int) {
  require 1 <= age <= last
  decreases last
  claim is_at(listing.all_masks(last), listing.masks(age), (age - 1) * listing.width())

  if age < last { masks_are_among_all(listing, age, last - 1) }
}

proof fn unlisted_row_is_the_same(listing: Listing, row: Int, age: Int) {
  require age >= 0, not listing.has_changed(row, age)
  decreases age
  claim listing.between(age, 0).changed(listing.number * block_rows + row) == 0

  if age == 0 {} else { unlisted_row_is_the_same(listing, row, age - 1) }
}

proof fn block_is_described(
  listing: Listing,
  offsets: [u16],
  values: [u8],
  same: [u16],
  start: Int,
  end: Int,
  age: Int,
) {
  spec at = listing.reach * start + (age - 1) * (end - start)
  spec change = listing.between(age, 0)

  require listing.is_in(offsets, values, same, start, end), 1 <= age <= listing.reach
  require values.size >= start * row_size + block_size + row_size

  spec its_values = values[start * row_size..start * row_size + block_size + row_size]
  claim 0 <= listing.reach * start <= at <= same.size - (end - start)
  claim describe(
    offsets[start..end],
    its_values,
    same[at..at + (end - start)],
    listing.marks(),
    change,
    listing.number,
  )

  masks_are_among_all(listing, age, listing.reach)
  prove is_at(same, listing.masks(age), at)
  prove every row in 0..block_rows {
    listing.marks()[row] or not change.marks(listing.number)[row]
  } by {
    if listing.has_changed(row, age) {
      change_is_remembered(listing, row, age, listing.reach)
    } else {
      unlisted_row_is_the_same(listing, row, age)
    }
  }
}
