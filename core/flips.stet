// A row's *flips* are the XOR of its old and new bytes, so they lead from either to the other. A
// player's world is only changed by `set_row`, which notes them as the entries of a RowLog's part.

import ./pages { Row, block_size, row_size }
import ./row_log { entry_size }

// What all of some entries flip in a block's byte `i`.
pub spec fn flips_of(entries: [u8], i: Int) -> u8 {
  opaque

  decreases entries.size

  at = entries.size - entry_size
  if at < 0 { return 0 }
  k = i - entries.load_le16(at)
  if 0 <= k < row_size {
    flips_of(entries[..at], i) ^ entries[at + 2 + k]
  } else {
    flips_of(entries[..at], i)
  }
}

// Whether the entries are whole, and each is for one of a block's rows.
pub spec fn are_inside(entries: [u8], size: Int) -> Bool {
  opaque

  decreases entries.size

  at = entries.size - entry_size
  if at < 0 { return entries.is_empty() }
  pages.starts_row(entries.load_le16(at), size) and are_inside(entries[..at], size)
}

pub spec fn lead_between(entries: [u8], a: [u8], b: [u8]) -> Bool {
  opaque
  a.size == b.size
    and are_inside(entries, a.size)
    and every i in 0..a.size { a[i] ^ flips_of(entries, i) == b[i] }
}

pub proof fn none_lead_nowhere(block: [u8]) { claim lead_between([], block, block) }

// The entry is always written, and only counted if the row changed, since a branch on that would
// often be mispredicted. Returns the new size of the entries.
pub inline fn set_row(
  offset: Size,
  row: Row,
  edit block: [u8],
  edit entries: [u8],
  size: Size,
  original: ProofOnly<List<u8>>,
) -> Size {
  proved require pages.starts_row(offset, block.size), block.size <= pages.block_size
  proved require size + entry_size <= entries.size, lead_between(entries[..size], original, block)
  claim never panics
  claim result <= size + entry_size and lead_between(entries[..result], original, block)
  claim every i in 0..block.size {
    block[i] == if offset <= i < offset + row_size { row[i - offset] } else { (old block)[i] }
  }

  flips = pages.xor(row, pages.row_at(block, offset))
  block[offset..offset + row_size].copy_from(row)
  row_log.write_entry(u16(offset), flips, edit entries, size)
  prove entries[..size] == (old entries)[..size]
  proof entry_is_added(entries, size, offset, flips, original, old block, block)
  if pages.is_same_row(flips, [0; row_size]) { size } else { size + entry_size }
}

proof fn entry_is_added(
  entries: [u8],
  at: Int,
  offset: Int,
  flips: Row,
  original: [u8],
  before: [u8],
  after: [u8],
) {
  require 0 <= at <= entries.size - entry_size, lead_between(entries[..at], original, before)
  require entries.load_le16(at) == offset,
    pages.starts_row(offset, before.size),
    after.size == before.size
  require every k in 0..row_size { entries[at + 2 + k] == flips[k] }
  require every i in 0..after.size {
    if offset <= i < offset + row_size {
      flips[i - offset] == after[i] ^ before[i]
    } else {
      after[i] == before[i]
    }
  }

  claim lead_between(entries[..at + entry_size], original, after)
  claim if flips == [u8(0); row_size] { after == before }

  unfold lead_between(entries[..at], original, before)
  one_more_entry(entries, at, before.size)
  prove every i in 0..after.size {
    original[i] ^ flips_of(entries[..at + entry_size], i) == after[i]
  } by {
    prove original[i] ^ flips_of(entries[..at], i) == before[i]
    if offset <= i < offset + row_size { prove entries[at + 2 + (i - offset)] == flips[i - offset] }
  }
}

pub proof fn one_more_entry(entries: [u8], at: Int, size: Int) {
  require 0 <= at <= entries.size - entry_size

  spec offset = Int(entries.load_le16(at))
  claim are_inside(entries[..at + entry_size], size)
    == (are_inside(entries[..at], size) and pages.starts_row(offset, size))
  claim every i in 0..size {
    flips_of(entries[..at + entry_size], i)
      == if offset <= i < offset + row_size {
        flips_of(entries[..at], i) ^ entries[at + 2 + i - offset]
      } else {
        flips_of(entries[..at], i)
      }
  }

  prove entries[..at + entry_size][..at] == entries[..at]
  prove entries[..at + entry_size].load_le16(at) == offset
}

// Whether each part leads between its block of one world and of the other.
pub spec fn parts_lead_between(parts: [List<u8>], a: [u8], b: [u8]) -> Bool {
  a.size == b.size and parts.size <= a.size.ceil_div(block_size) and every number in 0..parts.size {
    lead_between(parts[number], pages.block_of(a, number), pages.block_of(b, number))
  }
}

pub spec fn list_leads_between(list: [List<u8>], a: [u8], b: [u8]) -> Bool {
  list.size == a.size.ceil_div(block_size) and parts_lead_between(list, a, b)
}

pub proof fn part_is_added(
  parts: [List<u8>],
  part: [u8],
  original: [u8],
  before: [u8],
  after: [u8],
) {
  require parts_lead_between(parts, original, before),
    parts.size * block_size < before.size,
    after.size == before.size
  require every i in 0..after.size {
    if i < parts.size * block_size { after[i] == before[i] } else { original[i] == before[i] }
  }

  require lead_between(part, pages.block_of(before, parts.size), pages.block_of(after, parts.size))
  claim parts_lead_between(parts + [part], original, after)

  prove pages.block_of(before, parts.size) == pages.block_of(original, parts.size)
  prove every number in 0..parts.size {
    pages.block_of(after, number) == pages.block_of(before, number)
  }
}
