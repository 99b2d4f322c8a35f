// Writes the differences from an older state, with one block's differing rows in each Batch.

part of encode

// What comes before a page's rows, if it skips fewer than 128 pages, as it must within a block.
const head_size = 5

// The rows of one block that differ. For each, `places` says where its newest bytes are in the
// survey, and `changed` which of them differ. `positions` says where it goes, and a bit of `firsts`
// whether it's the first of its page. `offsets` and `row_bits` have the i-th row at i + 1. The
// latter is the XOR of the RowMask bits of all the rows so far.
type Batch {
  places: [u16; batch_size] = [0; batch_size],
  changed: [u16; batch_size] = [0; batch_size],
  positions: [u32; batch_size] = [0; batch_size],
  firsts: [u8; batch_size / 8] = [0; batch_size / 8],
  offsets: [u16; batch_size] = [0; batch_size],
  row_bits: [u32; batch_size] = [0; batch_size],
}

const batch_size = block_rows + 64

// Takes the rows that differ, eight at a time, and returns how many there are. It also starts to
// load the masks that come `next`.
simd fn Batch.select(edit self, offsets: [u16], same: [u16], next: [u16]) -> Size {
  require offsets.size == same.size, same.size <= block_rows
  proved require same.size % group_size == 0
  claim never panics
  claim result == rank(differing(same), same.size) and @has_taken(result, offsets, same)

  var count: Size = 0, places = [u16(0), 16, 32, 48, 64, 80, 96, 112]
  for group in 0..same.size / group_size {
    invariant count == rank(differing(same), group * group_size)
      and @has_taken(count, offsets, same)
    invariant are_places_from(places, group * group_size)

    next.prefetch(group * group_size)
    group_same = same.chunk(group, group_size)
    kept = masks.bitmask_x16(k => group_same[k] != all_same)
    for half in 0..2 {
      invariant count == rank(differing(same), group * group_size + 8 * half)
        and @has_taken(count, offsets, same)
      invariant are_places_from(places, group * group_size + 8 * half)

      half_kept = u8.wrap(kept >> (8 * half))
      @take_eight(count, half_kept, group * group_size + 8 * half, offsets, same, places)
      places = next_places(places)
      count += half_kept.count_ones()
    }
  }

  count
}

inline fn next_places(places: [u16; 8]) -> [u16; 8] {
  claim every k in 0..8 { result[k] == (places[k] + 8 * row_size) % block_size }

  var next = [u16(0); 8]
  for k in 0..8 { next[k] = places[k] +% 8 * row_size }
  next
}

// Of the eight rows from `first`, puts those that are `kept` after the batch's first `count`.
inline fn Batch.take_eight(
  edit self,
  count: Size,
  kept: u8,
  first: Size,
  offsets: [u16],
  same: [u16],
  places: [u16; 8],
) {
  proved require offsets.size == same.size,
    first + 8 <= same.size <= block_rows,
    are_places_from(places, first)
  proved require count == rank(differing(same), first), @has_taken(count, offsets, same)
  proved require every k in 0..8 { has_bit(kept, k) == differing(same)[first + k] }
  claim never panics
  claim count + kept.count_ones() == rank(differing(same), first + 8)
  claim @has_taken(count + kept.count_ones(), offsets, same)

  var changed = [u16(0); 8], starts = [u16(0); 8]
  for k in 0..8 { changed[k] = ~same[first + k] }
  for k in 0..8 { starts[k] = offsets[first + k] }
  @changed[count..count + 8].copy_from(keep_lanes(kept, changed))
  @offsets[count + 1..count + 9].copy_from(keep_lanes(kept, starts))
  @places[count..count + 8].copy_from(keep_lanes(kept, places))
  proof bits_are_ranked(differing(same), first, kept, 8)
  prove every i in count..count + kept.count_ones() { @is_taken(i, offsets, same) } by {
    lane = kept_lane(kept, i - count)
    bits_are_ranked(differing(same), first, kept, lane)
  }
}

// Moves the lanes that a mask names to the start, and leaves anything in the rest.
inline fn keep_lanes(kept: u8, lanes: [u16; 8]) -> [u16; 8] {
  claim never panics
  claim every i in 0..kept.count_ones() { result[i] == lanes[kept_lane(kept, i)] }

  var bytes = [u8(0); row_size], moved = [u16(0); 8]
  for k in 0..8 { bytes.store_le16(2 * k, lanes[k]) }
  prove every k in 0..8 { bytes.load_le16(2 * k) == lanes[k] }
  packed = pages.shuffle(bytes, lane_picks[kept])

  for k in 0..8 { moved[k] = packed.load_le16(2 * k) }
  moved
}

// Pages have too few rows for a loop over each one's to be predicted. So this works out where every
// row goes, writes them all in one loop, and then fills in the heads of the pages.
simd fn Batch.write(
  edit self,
  count: Size,
  values: [u8],
  block: Size,
  edit cursor: Cursor,
  edit output: [u8],
  change: ProofOnly<Difference>,
) {
  require 0 < count <= block_rows, values.size == block_size + row_size
  proved require @plan(count).is_of(change, block), @has_values(count, values, change, block)
  proved require cursor.has_reached(change, block * block_pages, output),
    output.size >= change.page_count() * max_page_bytes
  claim never panics
  claim terminates
  claim cursor.has_reached(change, (block + 1) * block_pages, output)

  spec plan = @plan(count)
  proof first_page_is_placed(plan, change, block)

  // Only the first page can need a long number, so `out` starts at that number's last byte.
  skipped = block * block_pages + Int(@offsets[1]) / page_size - cursor.next_page
  start = write_leb128(skipped, edit output, cursor.size) - 1
  proof both_have(output, change.bytes(), difference.number_bytes(skipped), cursor.size)
  target: ProofOnly<List<u8>> = proof_only(change.bytes()[start..])
  proof batch_is_placed(self, count, values, change, block)

  edit out = output[start..]
  @lay_out(count, out)
  @write_rows(count, values, edit out, target)
  @write_heads(count, edit out, target)
  proof last_row_ends_the_block(plan, change, block)
  cursor.size = start + @positions[count - 1] + 2 + @changed[count - 1].count_ones()
  cursor.next_page = block * block_pages + Int(@offsets[count]) / page_size + 1
}

inline fn Batch.write_rows(
  self,
  count: Size,
  values: [u8],
  edit out: [u8],
  target: ProofOnly<List<u8>>,
) {
  require count <= block_rows, values.size == block_size + row_size
  spec plan = @plan(count)
  proved require @is_laid_out(plan, count), @are_rows_in(count, values, target, out.size)
  claim never panics
  claim agree(out, old out, 0, min(out.size, 1)) and plan.are_rows_written(count, out, target)

  for i in 0..count {
    invariant agree(out, old out, 0, min(out.size, 1)) and plan.are_rows_written(i, out, target)
    invariant every earlier in 0..i { plan.end(earlier + 1) <= plan.end(i) }

    proof row_follows(plan, i)
    (at, row) = (Int(@positions[i]), pages.row_at(values, @places[i]))
    prove at == plan.position(i) and row == row_of(values, @places[i] / row_size)
    write_row(@changed[i], row, edit out, at)
    proof both_have(out, target, row_bytes(@changed[i], row), at)
  }
}

// Each page after the first ends the one before it.
inline fn Batch.write_heads(self, count: Size, edit out: [u8], target: ProofOnly<List<u8>>) {
  require 0 < count <= block_rows
  spec plan = @plan(count)
  proved require @is_laid_out(plan, count), plan.are_heads_in(target)
  proved require agree(out, target, 0, 1), plan.are_rows_written(count, out, target)
  claim never panics
  claim terminates
  claim agree(out, target, 0, plan.end(count))

  var open = OpenPage { index: Int(@offsets[1]) / page_size, mask_at: 1, bits_before: 0 }
  for word in 0..count.ceil_div(64) {
    invariant open.is_at(plan, min(max(64 * word, 1), count), old out, out, target)

    firsts = @firsts_in(word, count)
    proof page_goes_on(plan, max(64 * word, 1), min(64 * word + pages.next_bit(firsts, 0), count))
    pages.each_bit(firsts, k => {
      invariant open.is_at(plan, min(64 * word + k, count), old out, out, target)

      i = 64 * word + k
      prove 0 < i < count and plan.is_first(i)
      proof page_goes_on(plan, i + 1, min(64 * word + pages.next_bit(firsts, k + 1), count))
      spec unended = out
      proof page_can_end(plan, i, old out, target)
      write_mask(@row_bits[i] ^ open.bits_before, edit out, open.mask_at)
      proof page_ends(open, plan, i, old out, unended, out, target)

      index = Int(@offsets[i + 1]) / page_size
      mask_at = Int(@positions[i]) - 4
      out[mask_at - 1] = u8(index - open.index - 1)
      open = OpenPage { index, mask_at, bits_before: @row_bits[i] }
      prove open.is_at(plan, i + 1, old out, out, target)
    })
  }

  spec unended = out
  proof page_can_end(plan, count, old out, target)
  write_mask(@row_bits[count] ^ open.bits_before, edit out, open.mask_at)
  proof page_ends(open, plan, count, old out, unended, out, target)
}

// A page whose row mask is still to be written.
type OpenPage { index: Int, mask_at: Int, bits_before: u32 }

// Which of 64 rows start a page, apart from the batch's first.
inline fn Batch.firsts_in(self, word: Size, count: Size) -> u64 {
  require 64 * word < count <= block_rows
  proved require @is_laid_out(@plan(count), count)
  claim never panics
  claim every i in 64 * word..64 * word + 64 {
    has_bit(result, i - 64 * word) == (0 < i < count and @plan(count).is_first(i))
  } by {
    quarter_has_bit(@firsts, i / 16, i % 16)
  }

  bits_between(@firsts.load_le64(8 * word), word == 0, count - 64 * word)
}

inline fn bits_between(mask: u64, skips_first: Bool, limit: Size) -> u64 {
  claim never panics
  claim every k in 0..64 {
    has_bit(result, k) == (has_bit(mask, k) and k < limit and (k > 0 or not skips_first))
  }

  var kept = mask
  if skips_first { kept &= ~u64(1) }
  if limit < 64 { kept &= (u64(1) << limit) - 1 }
  kept
}

type Lanes = [u32; group_size]

// Sets `positions`, `firsts` and `row_bits`, and starts to load the output that comes later.
inline fn Batch.lay_out(edit self, count: Size, out: [u8]) {
  require 0 < count <= block_rows
  spec plan = (old self).plan(count)
  claim never panics
  claim identical(@plan(count), plan) and @is_laid_out(plan, count)

  // The first row starts a page.
  @offsets[0] = ~@offsets[1]

  var ends = [u32(0); group_size], bits = [u32(0); group_size]
  for group in 0..(count + group_size - 1) / group_size {
    invariant @is_laid_out(plan, group * group_size)

    i = group * group_size
    out.prefetch(4096 + 8 * i)
    out.prefetch(4096 + 8 * i + 64)

    heads = @head_sizes(i, count)
    note_firsts(heads, group, edit @firsts)
    ends = place_group(heads, @changed, i, ends, edit @positions, proof_only(plan))
    bits = add_row_bits(@offsets, i, bits, edit @row_bits, proof_only(plan))
  }
}

// The size of the head that comes before each row of the group from `first`.
inline fn Batch.head_sizes(self, first: Size, count: Size) -> [u16; group_size] {
  require first < block_rows
  proved require @offsets[0] == ~@offsets[1]
  claim never panics
  claim every k in 0..group_size { result[k] == @plan(count).head_size(first + k) } by {
    pages_differ(@offsets[first + k], @offsets[first + k + 1])
  }

  var heads = [u16(0); group_size]
  for k in 0..group_size {
    heads[k] = if (@offsets[first + k] ^ @offsets[first + k + 1]) >= page_size {
      head_size
    } else {
      0
    }
  }

  heads
}

inline fn note_firsts(heads: [u16; group_size], group: Size, edit firsts: [u8; batch_size / 8]) {
  require group < block_rows / group_size
  claim never panics
  claim every i in 0..(group + 1) * group_size {
    has_first(firsts, i)
      == if i < group * group_size {
        has_first(old firsts, i)
      } else {
        heads[i - group * group_size] != 0
      }
  }

  firsts.store_le16(2 * group, masks.bitmask_x16(k => heads[k] != 0))
}

// Sets the positions of a group's rows, and returns where they end.
inline fn place_group(
  heads: [u16; group_size],
  changed: [u16; batch_size],
  first: Size,
  ends_before: Lanes,
  edit positions: [u32; batch_size],
  plan: ProofOnly<Plan>,
) -> Lanes {
  require first < block_rows
  proved require plan.changed == changed, ends_before[15] == plan.end(first)
  proved require every k in 0..group_size { heads[k] == plan.head_size(first + k) }
  claim never panics
  claim result[15] == plan.end(first + group_size)
  claim every i in 0..first + group_size {
    positions[i] == if i < first { Int((old positions)[i]) } else { plan.position(i) }
  }

  var sizes = [u32(0); group_size], steps = [u32(0); group_size]
  for k in 0..group_size { sizes[k] = u32(u16(changed[first + k].count_ones()) + 2) }
  for k in 0..group_size { steps[k] = sizes[k] + u32(heads[k]) }

  // These can't wrap, since there are at most 4,096 steps of at most 23.
  ends = running_sums(steps, ends_before)
  proof sums_are_ends(plan, first, steps, ends_before[15], ends, group_size)
  prove every k in 0..group_size { ends[k] -% sizes[k] == plan.position(first + k) }

  for k in 0..group_size { positions[first + k] = ends[k] -% sizes[k] }
  ends
}

// Sets the `row_bits` of a group's rows, and returns them.
inline fn add_row_bits(
  offsets: [u16; batch_size],
  first: Size,
  bits_before: Lanes,
  edit row_bits: [u32; batch_size],
  plan: ProofOnly<Plan>,
) -> Lanes {
  require first < block_rows
  proved require plan.offsets == offsets[1..], bits_before[15] == plan.bits(first)
  claim never panics
  claim result[15] == plan.bits(first + group_size)
  claim every i in 1..first + group_size + 1 {
    row_bits[i] == if i <= first { (old row_bits)[i] } else { plan.bits(i) }
  }

  var steps = [u32(0); group_size]
  for k in 0..group_size { steps[k] = row_bit(offsets[first + k + 1]) }
  bits = running_xors(steps, bits_before)
  proof xors_are_bits(plan, first, steps, bits_before[15], bits, group_size)
  for k in 0..group_size { row_bits[first + k + 1] = bits[k] }
  bits
}

inline fn row_bit(offset: u16) -> u32 { u32(1) << (u32(offset) / row_size % 32) }

inline fn running_sums(lanes: Lanes, before: Lanes) -> Lanes {
  claim every k in 0..group_size {
    result[k] == (if k == 0 { before[15] } else { result[k - 1] }) +% lanes[k]
  } by {
    cases k
  }

  running(lanes, before, (a, b) => a +% b)
}

inline fn running_xors(lanes: Lanes, before: Lanes) -> Lanes {
  claim every k in 0..group_size {
    result[k] == (if k == 0 { before[15] } else { result[k - 1] }) ^ lanes[k]
  } by {
    cases k
  }

  running(lanes, before, (a, b) => a ^ b)
}

// Combines each lane with all those before it, and with the last lane of `before`.
inline fn running(lanes: Lanes, before: Lanes, combine: fn(u32, u32) -> u32) -> Lanes {
  var a = [u32(0); group_size], b = [u32(0); group_size]
  for k in 0..group_size {
    a[k] = combine(lanes[k], if k >= 1 { lanes[(k + 15) & 15] } else { 0 })
  }

  for k in 0..group_size {
    b[k] = combine(a[k], if k >= 2 { a[(k + 14) & 15] } else { 0 })
  }

  for k in 0..group_size {
    a[k] = combine(b[k], if k >= 4 { b[(k + 12) & 15] } else { 0 })
  }

  for k in 0..group_size {
    b[k] = combine(a[k], if k >= 8 { a[(k + 8) & 15] } else { 0 })
  }

  for k in 0..group_size { a[k] = combine(b[k], before[15]) }
  a
}
