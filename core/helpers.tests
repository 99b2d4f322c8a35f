// Generated worlds for the tests, and plain versions of the encoder and the decoder.

import leb128
import random

// Sizes on both sides of a row's end and a page's end. They're small, so that edits often meet.
pub table WorldSize | bytes: Size {
  several_pages     | 1700
  empty             | 0
  one_byte          | 1
  over_a_row        | 17
  under_a_page      | 511
  one_page          | 512
  two_pages         | 1024
}

// With so few values, a byte often goes back to what it was.
pub type Value = u8 where it <= 2
pub type Edit = set(u16, Value) | fill(u16, u8, u8) | invert_all | clear_all
pub type Edits = List<Edit> where it.size <= 4

pub fn make_edits(edit world: [u8], edits: [Edit]) {
  if world.is_empty() { return }
  for change in edits {
    match change {
      :set(at, value) => world[Int(at) * 37 % world.size] = value
      :fill(at, count, value) => world[Int(at) * 37 % world.size..].first_items(count).fill(value)
      :invert_all => for edit byte in world { byte = ~byte }
      :clear_all => world.fill(0)
    }
  }
}

// Sizes on both sides of a block's end.
pub table LargeSize | bytes: Size {
  over_two_blocks   | 2 * 65_536 + 700
  under_a_block     | 65_535
  one_block         | 65_536
  over_a_block      | 65_537
  two_blocks        | 2 * 65_536
}

pub table AnyDepth | ticks: Size {
  usual            | 32
  least            | 2
  shallow          | 7
  deep             | 40
}

// Changes none of a world, all of it or anything between, so that what's stored rises and falls.
pub fn churn(edit world: [u8], edit rng: random.Rng) {
  match rng.below(8) {
    0 => {}
    1 => make_edits(edit world, [:invert_all])
    2 => world[rng.below(world.size)..].first_items(rng.below(world.size)).fill(u8(rng.below(3)))
    3 | 4 => for _ in 0..rng.below(20) {
      near_an_end = rng.below(3) * 65_536 + rng.between(-40, 40)
      world[near_an_end.floor_mod(world.size)] = u8(rng.below(3))
    }
    else => for _ in 0..rng.below(1 << rng.below(12)) {
      world[rng.below(world.size)] = u8(rng.below(3))
    }
  }
}

// The format at the top of encode.stet, written a byte at a time from two whole worlds.
pub fn plain_differences(before: [u8], after: [u8]) -> List<u8> {
  var out = List<u8>(), skipped = u64(0)
  for page_start in 0..after.size by 512 {
    var row_mask = u32(0), rows = List<u8>()
    for row in 0..32 {
      var byte_mask = u16(0), values = List<u8>()
      for k in 0..16 {
        at = page_start + 16 * row + k
        if at < after.size and before[at] != after[at] {
          byte_mask |= u16(1) << k
          values.push(after[at])
        }
      }

      if byte_mask != 0 {
        row_mask |= u32(1) << row
        rows.put_le16(byte_mask)
        rows.extend(values)
      }
    }

    if row_mask == 0 {
      skipped += 1
    } else {
      leb128.put(edit out, skipped)
      out.put_le32(row_mask)
      out.extend(rows)
      skipped = 0
    }
  }

  out
}

// Reads that format a byte at a time. Returns false if the differences are cut short or reach
// outside the world, which may then be partly changed.
pub fn plain_apply(differences: [u8], edit world: [u8]) -> Bool {
  var at = 0, next_page_start = 0
  while at < differences.size {
    skipped = leb128.read(differences, edit at) else return false
    if skipped > u64(world.size / 512) { return false }
    page_start = next_page_start + Int(skipped) * 512
    if page_start >= world.size { return false }
    next_page_start = page_start + 512

    row_mask = differences.le32(at) else return false
    at += 4
    for row in 0..32 {
      if ((row_mask >> row) & 1) == 0 { continue }
      byte_mask = differences.le16(at) else return false
      at += 2
      for k in 0..16 {
        if ((byte_mask >> k) & 1) == 0 { continue }
        edit byte = world.get(page_start + 16 * row + k) else return false
        byte = differences.get(at) else return false
        at += 1
      }
    }
  }

  true
}
