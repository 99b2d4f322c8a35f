// Why a Batch takes just the rows that differ, and puts each one and each page's head in its place.

part of encode

spec fn differing(same: [u16]) -> List<Bool> {
  opaque

  claim result.size == same.size and every i in 0..same.size { result[i] == (same[i] != all_same) }

  same.map(mask => mask != all_same)
}

spec fn are_places_from(places: [u16; 8], first: Int) -> Bool {
  first >= block_rows or every k in 0..8 { places[k] == (first + k) * row_size }
}

spec fn Batch.is_taken(self, i: Int, offsets: [u16], same: [u16]) -> Bool {
  0 <= i < block_rows
    and offsets.size == same.size
    and pages.is_row_of_rank(@places[i], differing(same), i)
    and @changed[i] == ~same[@places[i] / row_size]
    and @offsets[i + 1] == offsets[@places[i] / row_size]
}

spec fn Batch.has_taken(self, count: Int, offsets: [u16], same: [u16]) -> Bool {
  every i in 0..count { @is_taken(i, offsets, same) }
}

spec fn kept_lane(kept: u8, position: Int) -> Int {
  require 0 <= position < kept.count_ones()
  claim 0 <= result < 8 and has_bit(kept, result) and ones_below(kept, result) == position

  proof lane_is_picked(lane_picks, kept, position)

  Int(lane_picks[kept][2 * position]) / 2
}

proof fn lane_is_picked(table: LanePicks, kept: u8, position: Int) {
  require 0 <= position < kept.count_ones()

  spec lane = Int(table[kept][2 * position]) / 2
  claim lane < 8 and has_bit(kept, lane) and ones_below(kept, lane) == position
  claim table[kept][2 * position] == 2 * lane and table[kept][2 * position + 1] == 2 * lane + 1
}

proof fn bits_are_ranked(marks: [Bool], first: Int, kept: u8, count: Int) {
  require 0 <= first <= marks.size - 8,
    0 <= count <= 8,
    every k in 0..8 { has_bit(kept, k) == marks[first + k] }
  decreases count
  claim rank(marks, first + count) == rank(marks, first) + ones_below(kept, count)

  if count > 0 { bits_are_ranked(marks, first, kept, count - 1) }
}

// A batch's rows, in order.
spec data Plan { offsets: List<u16>, changed: List<u16>, count: Int }

spec fn Batch.plan(self, count: Int) -> Plan {
  Plan { offsets: @offsets[1..], changed: @changed, count }
}

spec fn Plan.offset(self, i: Int) -> u16 { @offsets.get(i) else 0 }

spec fn Plan.row(self, i: Int) -> Int { Int(@offset(i)) / row_size }

spec fn Plan.page(self, i: Int) -> Int { Int(@offset(i)) / page_size }

spec fn Plan.mask(self, i: Int) -> u16 { @changed.get(i) else 0 }

spec fn Plan.is_first(self, i: Int) -> Bool { i == 0 or @page(i) != @page(i - 1) }

spec fn Plan.head_size(self, i: Int) -> Int {
  if @is_first(i) { head_size } else { 0 }
}

spec fn Plan.position(self, i: Int) -> Int { @end(i) + @head_size(i) }

// Where the first `count` rows end.
spec fn Plan.end(self, count: Int) -> Int {
  opaque

  decreases count
  claim 0 <= result <= max(count, 0) * (head_size + max_row_bytes)

  if count <= 0 {
    0
  } else {
    @end(count - 1) + @head_size(count - 1) + 2 + @mask(count - 1).count_ones()
  }
}

spec fn Plan.bits(self, count: Int) -> u32 {
  opaque

  decreases count

  if count <= 0 { 0 } else { @bits(count - 1) ^ row_bit(@offset(count - 1)) }
}

// The last row that starts a page, among the first `count`.
spec fn Plan.last_first(self, count: Int) -> Int {
  opaque

  decreases count
  claim 0 <= result < max(count, 1)
    and @is_first(result)
    and @page(result) == @page(max(count - 1, 0))

  if count <= 1 { 0 } else if @is_first(count - 1) { count - 1 } else { @last_first(count - 1) }
}

spec fn Plan.page_mask(self, count: Int) -> u32 { @bits(count) ^ @bits(@last_first(count)) }

// The rows are those of a block that differ.
spec fn Plan.is_of(self, change: Difference, block: Size) -> Bool {
  change.before.size == change.after.size
    and @count == rank(change.marks(block), block_rows)
    and every i in 0..@count {
      pages.is_row_of_rank(@offset(i), change.marks(block), i)
        and @mask(i) == change.changed(block * block_rows + @row(i))
    }
}

// Where its positions count from, among all of the differences' bytes.
spec fn Plan.origin(self, change: Difference, block: Size) -> Int {
  change.start_of(block * block_rows + @row(0)) - head_size
}

spec fn Batch.has_values(self, count: Int, values: [u8], change: Difference, block: Size) -> Bool {
  count <= block_rows and every i in 0..count {
    @places[i] % row_size == 0
      and row_of(values, @places[i] / row_size)
        == change.values(block * block_rows + @plan(count).row(i))
  }
}

proof fn ranks_compose(marks: [Bool], listed: [Bool], kept: [Bool], limit: Int) {
  require 0 <= limit <= marks.size, listed.size == marks.size
  require every row in 0..marks.size {
    marks[row] == (listed[row] and rank(listed, row) < kept.size and kept[rank(listed, row)])
  }

  decreases limit
  claim rank(marks, limit) == rank(kept, rank(listed, limit))

  if limit > 0 { ranks_compose(marks, listed, kept, limit - 1) }
}

proof fn differing_rows_are_taken(
  batch: Batch,
  count: Int,
  offsets: [u16],
  values: [u8],
  same: [u16],
  listed: [Bool],
  change: Difference,
  block: Size,
) {
  require survey.describe(offsets, values, same, listed, change, block),
    change.before.size == change.after.size
  require count == rank(differing(same), same.size), batch.has_taken(count, offsets, same)
  claim batch.plan(count).is_of(change, block) and batch.has_values(count, values, change, block)

  marks = change.marks(block)
  kept = differing(same)
  prove every row in 0..block_rows {
    marks[row] == (listed[row] and rank(listed, row) < kept.size and kept[rank(listed, row)])
  } by {
    if listed[row] {
      pages.rank_rises(listed, row, block_rows)
      pages.rank_is_unique(listed, row)
    }
  }

  ranks_compose(marks, listed, kept, block_rows)
  pages.rank_rises(kept, rank(listed, block_rows), same.size)
  prove every i in 0..count {
    batch.places[i] / row_size < rank(listed, block_rows)
      and pages.is_row_of_rank(batch.plan(count).offset(i), marks, i)
  } by {
    ranks_compose(marks, listed, kept, batch.offsets[i + 1] / row_size)
  }
}

spec fn has_first(firsts: [u8], i: Int) -> Bool {
  has_bit(format.changed_at(firsts, 2 * (i / 16)), i % 16)
}

spec fn Batch.is_laid_out(self, plan: Plan, count: Int) -> Bool {
  count <= block_rows
    and (every i in 0..count { @positions[i] == plan.position(i) })
    and (every i in 1..count + 1 { @row_bits[i] == plan.bits(i) })
    and every i in 0..count { has_first(@firsts, i) == plan.is_first(i) }
}

proof fn pages_differ(a: u16, b: u16) {
  claim ((a ^ b) >= page_size) == (a / page_size != b / page_size) by bits
  claim (~b ^ b) >= page_size by bits
}

proof fn row_follows(plan: Plan, i: Int) {
  require i >= 0
  claim plan.end(i + 1) == plan.position(i) + 2 + plan.mask(i).count_ones()
}

proof fn sums_are_ends(plan: Plan, first: Int, steps: Lanes, before: u32, sums: Lanes, count: Int) {
  require 0 <= first < block_rows, 0 <= count <= group_size, before == plan.end(first)
  require every k in 0..group_size {
    steps[k] == plan.head_size(first + k) + 2 + plan.mask(first + k).count_ones()
  }

  require every k in 0..group_size {
    sums[k] == (if k == 0 { before } else { sums[k - 1] }) +% steps[k]
  }

  decreases count
  claim every k in 0..count { sums[k] == plan.end(first + k + 1) }

  if count > 0 { sums_are_ends(plan, first, steps, before, sums, count - 1) }
}

proof fn xors_are_bits(
  plan: Plan,
  first: Size,
  steps: Lanes,
  before: u32,
  xors: Lanes,
  count: Int,
) {
  require 0 <= count <= group_size, before == plan.bits(first)
  require every k in 0..group_size { steps[k] == row_bit(plan.offset(first + k)) }
  require every k in 0..group_size {
    xors[k] == (if k == 0 { before } else { xors[k - 1] }) ^ steps[k]
  }

  decreases count
  claim every k in 0..count { xors[k] == plan.bits(first + k + 1) }

  if count > 0 { xors_are_bits(plan, first, steps, before, xors, count - 1) }
}

// The bytes that are wanted have each row at its position, and there's room to write it whole.
spec fn Batch.are_rows_in(self, count: Int, values: [u8], target: [u8], room: Int) -> Bool {
  count <= block_rows and every i in 0..count {
    @places[i] % row_size == 0
      and @plan(count).position(i) + max_row_bytes <= room
      and appears_at(
        target,
        row_bytes(@changed[i], row_of(values, @places[i] / row_size)),
        @plan(count).position(i),
      )
  }
}

spec fn Plan.are_heads_in(self, target: [u8]) -> Bool {
  every i in 1..@count + 1 { @is_head_in(i, target) }
}

// If a page ends before row `i`, the bytes that are wanted have its mask and the next one's number.
spec fn Plan.is_head_in(self, i: Int, target: [u8]) -> Bool {
  opaque
  if i < @count and not @is_first(i) { return true }
  appears_at(target, @page_mask(i).le_bytes(), @position(@last_first(i)) - 4)
    and (i == @count or format.byte_at(target, @end(i)) == @page(i) - @page(i - 1) - 1)
}

spec fn Plan.are_rows_written(self, count: Int, out: [u8], target: [u8]) -> Bool {
  every i in 0..count { agree(out, target, @position(i), @end(i + 1)) }
}

// The page is that of the last of `count` rows. The output is right up to its mask, and wherever it
// was right when it had `only_rows`.
spec fn OpenPage.is_at(
  self,
  plan: Plan,
  count: Int,
  only_rows: [u8],
  out: [u8],
  target: [u8],
) -> Bool {
  first = plan.last_first(count)
  @index == plan.page(first)
    and @mask_at == plan.position(first) - 4
    and @bits_before == plan.bits(first)
    and is_no_worse(only_rows, out, target, @mask_at)
}

spec fn is_no_worse(was: [u8], out: [u8], target: [u8], right: Int) -> Bool {
  out.size == was.size
    and agree(out, target, 0, right)
    and every i in 0..out.size { out[i] == was[i] or i < right }
}

proof fn page_goes_on(plan: Plan, low: Int, high: Int) {
  require 1 <= low <= high, every i in low..high { not plan.is_first(i) }
  decreases high
  claim plan.last_first(high) == plan.last_first(low)

  if low < high { page_goes_on(plan, low, high - 1) }
}

proof fn page_has_its_rows(plan: Plan, count: Int, out: [u8], target: [u8]) {
  require 1 <= count <= plan.count, plan.are_rows_written(plan.count, out, target)
  decreases count
  claim plan.position(plan.last_first(count)) < plan.end(count)
  claim agree(out, target, plan.position(plan.last_first(count)), plan.end(count))

  if not plan.is_first(count - 1) { page_has_its_rows(plan, count - 1, out, target) }
}

proof fn page_can_end(plan: Plan, i: Int, only_rows: [u8], target: [u8]) {
  require 1 <= i <= plan.count, i == plan.count or plan.is_first(i)
  require plan.are_heads_in(target), plan.are_rows_written(plan.count, only_rows, target)
  claim head_size <= plan.position(plan.last_first(i)) <= only_rows.size
  claim if i < plan.count {
    plan.last_first(i + 1) == i
      and plan.end(i) < min(only_rows.size, target.size)
      and target[plan.end(i)] == plan.page(i) - plan.page(i - 1) - 1
  }

  unfold plan.is_head_in(i, target)
}

proof fn page_ends(
  open: OpenPage,
  plan: Plan,
  i: Int,
  only_rows: [u8],
  was: [u8],
  out: [u8],
  target: [u8],
) {
  require 1 <= i <= plan.count, i == plan.count or plan.is_first(i)
  require plan.are_heads_in(target), plan.are_rows_written(plan.count, only_rows, target)
  require open.is_at(plan, i, only_rows, was, target),
    appears_at(out, plan.page_mask(i).le_bytes(), open.mask_at)
  require out.size == was.size,
    agree(out, was, 0, open.mask_at),
    agree(out, was, open.mask_at + 4, out.size)
  claim is_no_worse(only_rows, out, target, plan.end(i))

  page_has_its_rows(plan, i, only_rows, target)
  unfold plan.is_head_in(i, target)
}

proof fn unranked_rows_are_skipped(change: Difference, block: Size, low: Int, high: Int) {
  spec marks = change.marks(block)

  require 0 <= low <= high <= block_rows, rank(marks, low) == rank(marks, high)

  claim every row in block * block_rows + low..block * block_rows + high {
    change.changed(row) == 0
  } by {
    pages.rank_rises(marks, low, row - block * block_rows)
    pages.rank_rises(marks, row - block * block_rows, high)
  }
}

proof fn block_is_skipped(change: Difference, block: Size) {
  require rank(change.marks(block), block_rows) == 0
  claim change.size_before((block + 1) * block_rows) == change.size_before(block * block_rows)
  claim change.next_page((block + 1) * block_pages) == change.next_page(block * block_pages)

  unranked_rows_are_skipped(change, block, 0, block_rows)
  difference.rows_are_skipped(change, block * block_rows, (block + 1) * block_rows)
}

// No row differs between one of the plan's and the one before it, or an end of the block.
proof fn gap_is_unchanged(plan: Plan, change: Difference, block: Size, i: Int) {
  require plan.is_of(change, block), 0 <= i <= plan.count

  spec low = if i == 0 { 0 } else { plan.row(i - 1) + 1 }
  spec high = if i == plan.count { block_rows } else { plan.row(i) }
  claim low <= high and every row in block * block_rows + low..block * block_rows + high {
    change.changed(row) == 0
  }

  unranked_rows_are_skipped(change, block, low, high)
}

proof fn row_differs(plan: Plan, change: Difference, block: Size, i: Int) {
  require plan.is_of(change, block), 0 <= i < plan.count

  spec row = block * block_rows + plan.row(i)
  spec page = block * block_pages + plan.page(i)
  claim row / 32 == page and page < change.page_count() and change.rows(page) != 0
  claim plan.mask(i) == change.changed(row) and change.changed(row) != 0
  claim change.size_before(row + 1) == change.start_of(row) + 2 + plan.mask(i).count_ones()
  claim appears_at(
    change.bytes(),
    row_bytes(plan.mask(i), change.values(row)),
    change.start_of(row),
  )
  claim change.start_of(row) + max_row_bytes <= change.page_count() * max_page_bytes

  prove change.changed(row) != 0
  difference.body_is_placed(change, row)
}

proof fn first_page_is_placed(plan: Plan, change: Difference, block: Size) {
  require plan.is_of(change, block), plan.count > 0

  spec page = block * block_pages + plan.page(0)
  spec number = difference.number_bytes(page - change.next_page(block * block_pages))
  spec at = change.size_before(block * block_rows)
  claim page < change.page_count() and appears_at(change.bytes(), number, at)
  claim plan.origin(change, block) == at + number.size - 1

  row_differs(plan, change, block, 0)
  gap_is_unchanged(plan, change, block, 0)
  difference.rows_are_skipped(change, block * block_rows, block * block_rows + plan.row(0))
  difference.head_is_placed(change, page)
}

proof fn next_row_is_placed(plan: Plan, change: Difference, block: Size, i: Int) {
  require plan.is_of(change, block), 0 < i < plan.count

  spec low = block * block_rows + plan.row(i - 1) + 1
  spec high = block * block_rows + plan.row(i)
  spec skipped = plan.page(i) - plan.page(i - 1) - 1
  claim change.start_of(high) == change.size_before(low) + plan.head_size(i)
  claim if plan.is_first(i) {
    format.byte_at(change.bytes(), change.size_before(low)) == skipped
  }

  row_differs(plan, change, block, i - 1)
  row_differs(plan, change, block, i)
  gap_is_unchanged(plan, change, block, i)
  difference.rows_are_skipped(change, low, high)
  if plan.is_first(i) {
    prove (low + 31) / 32 == block * block_pages + plan.page(i - 1) + 1
    prove high / 32 - change.next_page(high / 32) == skipped
    prove difference.number_bytes(skipped) == [u8(skipped)]
    difference.head_is_placed(change, high / 32)
  }
}

proof fn row_is_placed(plan: Plan, change: Difference, block: Size, i: Int) {
  require plan.is_of(change, block), 0 <= i < plan.count
  decreases i

  spec row = block * block_rows + plan.row(i)
  claim change.start_of(row) == plan.origin(change, block) + plan.position(i)
  claim change.size_before(row + 1) == plan.origin(change, block) + plan.end(i + 1)

  if i > 0 {
    row_is_placed(plan, change, block, i - 1)
    next_row_is_placed(plan, change, block, i)
  }
}

proof fn mask_grows(plan: Plan, change: Difference, block: Size, count: Int) {
  require plan.is_of(change, block), 1 <= count <= plan.count
  decreases count

  spec first_row = block * block_rows + 32 * plan.page(count - 1)
  claim every k in 0..32 {
    has_bit(plan.page_mask(count), k)
      == (k <= plan.row(count - 1) % 32 and change.changed(first_row + k) != 0)
  }

  gap_is_unchanged(plan, change, block, count - 1)
  if not plan.is_first(count - 1) { mask_grows(plan, change, block, count - 1) }
}

proof fn head_is_placed(plan: Plan, change: Difference, block: Size, i: Int) {
  spec origin = plan.origin(change, block)

  require plan.is_of(change, block), 1 <= i <= plan.count, 0 <= origin <= change.bytes().size

  claim plan.is_head_in(i, change.bytes()[origin..])

  if i == plan.count or plan.is_first(i) {
    first = plan.last_first(i)
    page = block * block_pages + plan.page(first)
    mask_grows(plan, change, block, i)
    gap_is_unchanged(plan, change, block, i)
    pages.same_bits_are_equal(plan.page_mask(i), change.rows(page))
    mask_is_placed(plan, change, block, first)
    if i < plan.count {
      row_is_placed(plan, change, block, i - 1)
      next_row_is_placed(plan, change, block, i)
    }
  }
}

proof fn mask_is_placed(plan: Plan, change: Difference, block: Size, i: Int) {
  require plan.is_of(change, block), 0 <= i < plan.count, plan.is_first(i)

  spec page = block * block_pages + plan.page(i)
  claim appears_at(
    change.bytes(),
    change.rows(page).le_bytes(),
    plan.origin(change, block) + plan.position(i) - 4,
  )

  row_differs(plan, change, block, i)
  row_is_placed(plan, change, block, i)
  gap_is_unchanged(plan, change, block, i)
  low = if i == 0 { 0 } else { plan.row(i - 1) + 1 }
  difference.rows_are_skipped(change, block * block_rows + low, block * block_rows + plan.row(i))
  difference.head_is_placed(change, page)
}

proof fn batch_is_placed(batch: Batch, count: Int, values: [u8], change: Difference, block: Size) {
  spec plan = batch.plan(count)
  spec origin = plan.origin(change, block)

  require plan.is_of(change, block),
    batch.has_values(count, values, change, block),
    0 <= origin <= change.bytes().size

  spec room = change.page_count() * max_page_bytes - origin
  claim batch.are_rows_in(count, values, change.bytes()[origin..], room)
    and plan.are_heads_in(change.bytes()[origin..])

  prove every i in 1..count + 1 { plan.is_head_in(i, change.bytes()[origin..]) } by {
    head_is_placed(plan, change, block, i)
  }

  prove every i in 0..count {
    plan.position(i) + max_row_bytes <= room
      and appears_at(
        change.bytes()[origin..],
        row_bytes(batch.changed[i], row_of(values, batch.places[i] / row_size)),
        plan.position(i),
      )
  } by {
    row_differs(plan, change, block, i)
    row_is_placed(plan, change, block, i)
  }
}

proof fn last_row_ends_the_block(plan: Plan, change: Difference, block: Size) {
  require plan.is_of(change, block), plan.count > 0

  spec last = plan.count - 1
  claim change.size_before((block + 1) * block_rows)
    == plan.origin(change, block) + plan.end(plan.count)
  claim change.next_page((block + 1) * block_pages) == block * block_pages + plan.page(last) + 1
  claim plan.end(plan.count) == plan.position(last) + 2 + plan.mask(last).count_ones()

  row_is_placed(plan, change, block, last)
  gap_is_unchanged(plan, change, block, plan.count)
  difference.rows_are_skipped(
    change,
    block * block_rows + plan.row(last) + 1,
    (block + 1) * block_rows,
  )
}
