// A row's *flips* are the XOR of its old and new bytes, so they lead from either to the other. A
// player's world is only changed by `set_row`, which notes them as the entries of a RowLog's part.

part proofs/flips

import ./pages { Row, RowMask, block_pages, block_size, page_size, row_size }
import ./row_log { RowLog, entry_size }

// What all of some entries flip in a block's byte `i`.
pub spec fn flips_of(entries: [u8], i: Int) -> u8 {
  opaque

  decreases entries.size

  at = entries.size - entry_size
  if at < 0 { return 0 }
  k = i - entries.load_le16(at)
  if 0 <= k < row_size {
    flips_of(entries[..at], i) ^ entries[at + 2 + k]
  } else {
    flips_of(entries[..at], i)
  }
}

// Whether the entries are whole, and each is for one of a block's rows.
pub spec fn are_inside(entries: [u8], size: Int) -> Bool {
  opaque

  decreases entries.size

  at = entries.size - entry_size
  if at < 0 { return entries.is_empty() }
  pages.starts_row(entries.load_le16(at), size) and are_inside(entries[..at], size)
}

pub spec fn lead_between(entries: [u8], a: [u8], b: [u8]) -> Bool {
  opaque
  a.size == b.size
    and are_inside(entries, a.size)
    and every i in 0..a.size { a[i] ^ flips_of(entries, i) == b[i] }
}

// Whether each part leads between its block of one world and of the other.
pub spec fn parts_lead_between(parts: [List<u8>], a: [u8], b: [u8]) -> Bool {
  a.size == b.size and parts.size <= a.size.ceil_div(block_size) and every number in 0..parts.size {
    lead_between(parts[number], pages.block_of(a, number), pages.block_of(b, number))
  }
}

pub spec fn list_leads_between(list: [List<u8>], a: [u8], b: [u8]) -> Bool {
  list.size == a.size.ceil_div(block_size) and parts_lead_between(list, a, b)
}

// The entry is always written, and only counted if the row changed, since a branch on that would
// often be mispredicted. Returns the new size of the entries.
pub inline fn set_row(
  offset: Size,
  row: Row,
  edit block: [u8],
  edit entries: [u8],
  size: Size,
  original: ProofOnly<List<u8>>,
) -> Size {
  proved require pages.starts_row(offset, block.size), block.size <= pages.block_size
  proved require size + entry_size <= entries.size, lead_between(entries[..size], original, block)
  claim never panics
  claim result <= size + entry_size and lead_between(entries[..result], original, block)
  claim every i in 0..block.size {
    block[i] == if offset <= i < offset + row_size { row[i - offset] } else { (old block)[i] }
  }

  flips = pages.xor(row, pages.row_at(block, offset))
  block[offset..offset + row_size].copy_from(row)
  row_log.write_entry(u16(offset), flips, edit entries, size)
  proof entry_is_added(entries, size, offset, flips, original, old block, block)
  if pages.is_same_row(flips, [0; row_size]) { size } else { size + entry_size }
}

// Flips the rows of a log's list, which leads from the world to `other`.
pub simd fn flip(log: RowLog, age: Size, edit world: [u8], other: ProofOnly<List<u8>>) {
  proved require log.is_whole(),
    age < log.lists.size,
    list_leads_between(log.lists[age], world, other)
  claim never panics
  claim terminates
  claim world == other

  for number in 0..log.block_count {
    invariant every i in 0..world.size {
      world[i] == if i < number * block_size { other[i] } else { (old world)[i] }
    }

    entries = log.entries_in(age, number)
    flip_block(entries, edit world.chunk_up_to(number, block_size))
  }
}

inline fn flip_block(entries: [u8], edit block: [u8]) {
  proved require are_inside(entries, block.size)
  claim never panics
  claim terminates
  claim is_flipped(entries, old block, block)

  var at: Size = 0
  proof entries_are_inside(entries, block.size)
  while at <= entries.size - entry_size {
    _ = flip_row(entries, at, edit block, proof_only(old block))
    at += entry_size
  }
}

// Flips the row of the entry at `at`, and returns where the row starts and its new bytes.
inline fn flip_row(
  entries: [u8],
  at: Size,
  edit block: [u8],
  original: ProofOnly<List<u8>>,
) -> (Size, Row) {
  proved require at + entry_size <= entries.size,
    pages.starts_row(entries.load_le16(at), block.size)
  proved require is_flipped(entries[..at], original, block)
  claim never panics
  claim is_flipped(entries[..at + entry_size], original, block)
  claim result.0 == entries.load_le16(at)
  claim every i in 0..block.size {
    block[i]
      == if result.0 <= i < result.0 + row_size { result.1[i - result.0] } else { (old block)[i] }
  }

  proof one_more_entry(entries, at, block.size)
  offset: Size = entries.load_le16(at)
  row = pages.xor(pages.row_at(entries, at + 2), pages.row_at(block, offset))
  block[offset..offset + row_size].copy_from(row)
  prove every i in offset..offset + row_size {
    block[i] == entries[at + 2 + i - offset] ^ (old block)[i]
  }

  (offset, row)
}

// Like `flip`, and keeps each row in which `base` differs from `newest` among the `stale` ones.
pub simd fn flip_and_compare(
  log: RowLog,
  age: Size,
  edit base: [u8],
  newest: [u8],
  edit stale: [RowMask],
  other: ProofOnly<List<u8>>,
) {
  proved require log.is_whole(),
    age < log.lists.size,
    list_leads_between(log.lists[age], base, other)
  proved require pages.cover_differences(stale, base, newest)
  claim never panics
  claim terminates
  claim base == other and pages.cover_differences(stale, base, newest)

  for number in 0..log.block_count {
    invariant every i in 0..base.size {
      base[i] == if i < number * block_size { other[i] } else { (old base)[i] }
    }

    entries = log.entries_in(age, number)
    proof pages.block_is_covered(stale, newest, base, number)
    flip_and_compare_block(
      entries,
      edit base.chunk_up_to(number, block_size),
      newest.chunk_up_to(number, block_size),
      edit stale.chunk(number, block_pages),
    )
  }
}

// Only a row that's flipped can become stale, or stop being so.
inline fn flip_and_compare_block(
  entries: [u8],
  edit block: [u8],
  newest: [u8],
  edit stale: [RowMask],
) {
  require newest.size == block.size, stale.size == block_pages
  proved require are_inside(entries, block.size), pages.cover_differences(stale, newest, block)
  claim never panics
  claim terminates
  claim is_flipped(entries, old block, block) and pages.cover_differences(stale, newest, block)

  var at: Size = 0
  proof entries_are_inside(entries, block.size)
  while at <= entries.size - entry_size {
    invariant at % entry_size == 0 and at <= entries.size

    (offset, row) = flip_row(entries, at, edit block, proof_only(old block))
    is_same = pages.is_same_row(row, pages.row_at(newest, offset))

    edit mask = stale[offset / page_size]
    mask = with_row_unless(is_same, mask, offset / row_size % 32)
    at += entry_size
  }
}

// Sets or clears a row's bit, without a branch.
inline fn with_row_unless(is_clear: Bool, mask: RowMask, row: Size) -> RowMask {
  require row < 32
  claim every k in 0..32 {
    has_bit(result, k) == if k == row { not is_clear } else { has_bit(mask, k) }
  }

  bit = u32(1) << row
  (mask | bit) ^ (bit * u32(Int(is_clear)))
}
