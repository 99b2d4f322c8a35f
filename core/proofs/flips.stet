// Why flips lead from a block to what it was, and back.

part of flips

spec fn is_flipped(entries: [u8], was: [u8], block: [u8]) -> Bool {
  was.size == block.size and every i in 0..block.size { block[i] == was[i] ^ flips_of(entries, i) }
}

proof fn entry_is_added(
  entries: [u8],
  at: Int,
  offset: Int,
  flips: Row,
  original: [u8],
  before: [u8],
  after: [u8],
) {
  require 0 <= at <= entries.size - entry_size, lead_between(entries[..at], original, before)
  require entries.load_le16(at) == offset,
    pages.starts_row(offset, before.size),
    after.size == before.size
  require every k in 0..row_size { entries[at + 2 + k] == flips[k] }
  require every i in 0..after.size {
    if offset <= i < offset + row_size {
      flips[i - offset] == after[i] ^ before[i]
    } else {
      after[i] == before[i]
    }
  }

  claim lead_between(entries[..at + entry_size], original, after)
  claim if flips == [u8(0); row_size] { after == before }
}

proof fn one_more_entry(entries: [u8], at: Int, size: Int) {
  require 0 <= at <= entries.size - entry_size

  spec offset = Int(entries.load_le16(at))
  claim are_inside(entries[..at + entry_size], size)
    == (are_inside(entries[..at], size) and pages.starts_row(offset, size))
  claim every i in 0..size {
    flips_of(entries[..at + entry_size], i)
      == if offset <= i < offset + row_size {
        flips_of(entries[..at], i) ^ entries[at + 2 + i - offset]
      } else {
        flips_of(entries[..at], i)
      }
  }
}

pub proof fn part_is_added(
  parts: [List<u8>],
  part: [u8],
  original: [u8],
  before: [u8],
  after: [u8],
) {
  require parts_lead_between(parts, original, before),
    parts.size * block_size < before.size,
    after.size == before.size
  require every i in 0..after.size {
    if i < parts.size * block_size { after[i] == before[i] } else { original[i] == before[i] }
  }

  require lead_between(part, pages.block_of(before, parts.size), pages.block_of(after, parts.size))
  claim parts_lead_between(parts + [part], original, after)
}

proof fn entries_are_inside(entries: [u8], size: Int) {
  require are_inside(entries, size)
  decreases entries.size
  claim entries.size % entry_size == 0
  claim every at in 0..entries.size - 1 {
    if at % entry_size == 0 { pages.starts_row(entries.load_le16(at), size) }
  }

  if entries.size >= entry_size {
    rest = entries[..entries.size - entry_size]
    entries_are_inside(rest, size)
  }
}

pub proof fn list_leads_back(list: [List<u8>], a: [u8], b: [u8]) {
  require list_leads_between(list, a, b)
  claim list_leads_between(list, b, a)
}
