// Why the encoder writes just the bytes that difference.stet describes.

part of encode

spec fn agree(a: [u8], b: [u8], start: Int, end: Int) -> Bool {
  0 <= start and end <= min(a.size, b.size) and every i in start..end { a[i] == b[i] }
}

// The output has the differences of the first `count` pages.
spec fn Cursor.has_reached(self, change: Difference, count: Int, out: [u8]) -> Bool {
  @size == change.size_before(32 * count)
    and @next_page == change.next_page(count)
    and agree(out, change.bytes(), 0, @size)
}

spec fn starts_from_zeros(change: Difference) -> Bool {
  every i in 0..change.before.size { change.before[i] == 0 }
}

proof fn both_have(a: [u8], b: [u8], bytes: [u8], at: Int) {
  require appears_at(a, bytes, at), appears_at(b, bytes, at)
  claim agree(a, b, at, at + bytes.size)
}

proof fn bit_is_picked(table: BytePicks, mask: u16, k: Int) {
  require 0 <= k < row_size, has_bit(mask, k)
  claim 0 <= ones_below(mask, k) < mask.count_ones() and table[mask][ones_below(mask, k)] == k

  difference.one_more_bit(mask, k)
}

proof fn body_is_written(change: Difference, row: Int, out: [u8], at: Int) {
  require 0 <= row < 32 * change.page_count(),
    appears_at(out, row_bytes(change.changed(row), change.values(row)), at)
  claim change.size_before(row + 1) == change.start_of(row) + change.body(row).size
  claim every i in at..at + change.body(row).size {
    out[i] == format.byte_at(change.bytes(), change.start_of(row) + i - at)
  }

  difference.body_is_placed(change, row)
}

proof fn quarter_has_bit(bytes: [u8], quarter: Int, k: Int) {
  require 0 <= quarter, quarter / 4 * 8 + 8 <= bytes.size, 0 <= k < 16
  claim has_bit(bytes.load_le16(2 * quarter), k)
    == has_bit(bytes.load_le64(quarter / 4 * 8), quarter % 4 * 16 + k)

  quarter_is_in_word(bytes, quarter / 4 * 8, quarter % 4)
}

proof fn quarter_is_in_word(bytes: [u8], at: Int, quarter: Int) {
  require 0 <= at <= bytes.size - 8, 0 <= quarter < 4
  claim bytes.load_le16(at + 2 * quarter) == u16.wrap(bytes.load_le64(at) >> (quarter * 16))
}

proof fn nonzero_bytes_differ(
  change: Difference,
  number: Size,
  page: [u8],
  changed: [u16; 32],
  rows: u32,
) {
  require page.size == page_size,
    is_copy_of(page, change.after, number * page_size),
    starts_from_zeros(change)
  require every row in 0..32 {
    every k in 0..row_size { has_bit(changed[row], k) == (page[row * row_size + k] != 0) }
  }

  require every row in 0..32 { has_bit(rows, row) == (changed[row] != 0) }
  claim rows == change.rows(number)
    and every row in 0..32 { changed[row] == change.changed(32 * number + row) }

  prove every row in 0..32 { changed[row] == change.changed(32 * number + row) } by {
    pages.same_bits_are_equal(changed[row], change.changed(32 * number + row))
  }
}

proof fn nothing_differs(change: Difference, count: Int) {
  require change.before == change.after, count >= 0
  claim change.size_before(32 * count) == 0
}
