// Applies the differences that encode.stet writes. They come from the network, so they may be any
// bytes at all.

import leb128
import masks
import ./pages { page_size, row_size }

// Returns false if the differences are cut short or reach outside the world, which may then be
// partly changed.
pub fn apply_differences(differences: [u8], edit world: [u8]) -> Bool {
  claim never panics
  claim terminates

  var at = 0, next_page_start: Int = 0
  while at < differences.size {
    decreases differences.size - at

    skipped = leb128.read(differences, edit at) else return false
    if skipped > u64(world.size / page_size) { return false }
    start = next_page_start + Int(skipped) * page_size
    if start >= world.size { return false }

    end = min(start + page_size, world.size)
    at += apply_page(differences[at..], edit world[start..end]) else return false
    next_page_start = end
  }

  true
}

// Returns how many bytes of the input were used. A world's last page may be short.
fn apply_page(input: [u8], edit page: [u8]) -> Size? {
  claim if result is some(used) { used <= input.size }

  var rows = u64(try input.le32(0)), used: Size = 4
  while rows != 0 {
    decreases rows

    row_start = masks.first_set_bit(rows) * row_size
    rows = masks.clear_first_set_bit(rows)

    var changed = u64(try input.le16(used))
    used += 2
    while changed != 0 {
      decreases changed

      at = row_start + masks.first_set_bit(changed)
      changed = masks.clear_first_set_bit(changed)
      if at >= page.size { return none }
      page[at] = try input.get(used)
      used += 1
    }
  }

  used
}
