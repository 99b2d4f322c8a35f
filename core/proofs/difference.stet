// Where each row and page is among a Difference's bytes, and why a reader finds it there.

part of difference

pub proof fn one_more_bit(mask: u16, k: Int) {
  require 0 <= k < 16
  claim ones_below(mask, k + 1) == ones_below(mask, k) + Int(has_bit(mask, k)) by { cases k }
  claim 0 <= ones_below(mask, k) and ones_below(mask, k + 1) <= mask.count_ones()
}

pub proof fn row_is_unchanged(difference: Difference, row: Int) {
  claim (difference.changed(row) == 0)
    == (row_of(difference.before, row) == row_of(difference.after, row))
}

pub proof fn rows_are_marked(difference: Difference, block: Int, index: Int) {
  require 0 <= index < pages.block_pages
  claim pages.is_mask_of(
    difference.rows(block * pages.block_pages + index),
    difference.marks(block),
    index,
  )
}

proof fn values_are_packed(bytes: [u8], at: Int, changed: u16, values: [u8], count: Int) {
  require 0 <= count <= row_size, 0 <= at <= bytes.size - changed.count_ones()
  decreases count
  claim appears_at(bytes, packed(changed, values, count), at) == every k in 0..count {
    if has_bit(changed, k) {
      byte_at(bytes, at + ones_below(changed, k)) == byte_at(values, k)
    }
  }

  if count > 0 { values_are_packed(bytes, at, changed, values, count - 1) }
}

pub proof fn both_appear(bytes: [u8], first: [u8], second: [u8], at: Int) {
  claim appears_at(bytes, first + second, at)
    == (appears_at(bytes, first, at) and appears_at(bytes, second, at + first.size))
}

pub proof fn row_appears(bytes: [u8], at: Int, changed: u16, values: [u8]) {
  require 0 <= at <= bytes.size - 2 - changed.count_ones()
  claim appears_at(bytes, row_bytes(changed, values), at)
    == (format.changed_at(bytes, at) == changed and every k in 0..row_size {
      if has_bit(changed, k) {
        byte_at(bytes, at + 2 + ones_below(changed, k)) == byte_at(values, k)
      }
    })

  both_appear(bytes, changed.le_bytes(), packed(changed, values, row_size), at)
  values_are_packed(bytes, at + 2, changed, values, row_size)
}

proof fn bytes_only_grow(difference: Difference, low: Int, high: Int) {
  require 0 <= low <= high
  decreases high
  claim appears_at(difference.bytes_before(high), difference.bytes_before(low), 0)

  if low < high { bytes_only_grow(difference, low, high - 1) }
}

pub proof fn body_is_placed(difference: Difference, row: Int) {
  require 0 <= row < 32 * difference.page_count()
  claim difference.size_before(row + 1) == difference.start_of(row) + difference.body(row).size
  claim appears_at(difference.bytes(), difference.body(row), difference.start_of(row))
  claim if row % 32 == 0 {
    appears_at(difference.bytes(), difference.head(row / 32), difference.size_before(row))
  }

  bytes_only_grow(difference, row + 1, 32 * difference.page_count())
}

pub proof fn head_is_placed(difference: Difference, page: Int) {
  require 0 <= page < difference.page_count(), difference.rows(page) != 0

  spec number = number_bytes(page - difference.next_page(page))
  spec at = difference.size_before(32 * page)
  claim difference.start_of(32 * page) == at + number.size + 4
  claim appears_at(difference.bytes(), number, at)
  claim appears_at(difference.bytes(), difference.rows(page).le_bytes(), at + number.size)

  body_is_placed(difference, 32 * page)
}

// Rows that don't differ take no room, and nor do whole pages of them.
pub proof fn rows_are_skipped(difference: Difference, low: Int, high: Int) {
  require 0 <= low <= high, every row in low..high { difference.changed(row) == 0 }
  decreases high
  claim if low <= high / 32 * 32 {
    difference.size_before(high / 32 * 32) == difference.size_before(low)
      and difference.start_of(high) == difference.start_of(high / 32 * 32)
      and difference.next_page(high / 32) == difference.next_page((low + 31) / 32)
  } else {
    difference.start_of(high) == difference.size_before(low)
  }

  if low < high { rows_are_skipped(difference, low, high - 1) }
}

spec fn is_reading_of(reading: Reading, difference: Difference) -> Bool {
  reading.world_size == difference.after.size
    and reading.world_size <= 1 << 56
    and reading.update.size >= header.size
    and reading.update[header.size..] == difference.bytes()
}

proof fn part_is_in_update(reading: Reading, difference: Difference, bytes: [u8], at: Int) {
  require is_reading_of(reading, difference), appears_at(difference.bytes(), bytes, at)
  claim appears_at(reading.update, bytes, header.size + at)
}

proof fn row_reads_back(reading: Reading, difference: Difference, row: Int) {
  require is_reading_of(reading, difference),
    0 <= row < 32 * difference.page_count(),
    difference.changed(row) != 0

  spec at = header.size + difference.start_of(row)
  claim format.changed_at(reading.update, at) == difference.changed(row)
  claim every k in 0..row_size {
    format.patched(reading.update, at, k, row_of(difference.before, row)[k])
      == difference.values(row)[k]
  }

  body_is_placed(difference, row)
  unfold difference.body(row)
  part_is_in_update(reading, difference, difference.body(row), difference.start_of(row))
  row_appears(reading.update, at, difference.changed(row), difference.values(row))
}

proof fn rows_read_back(reading: Reading, difference: Difference, page: Int, count: Int) {
  require is_reading_of(reading, difference), 0 <= page < difference.page_count(), 0 <= count <= 32
  decreases count
  claim format.row_start(
    reading.update,
    header.size + difference.start_of(32 * page),
    difference.rows(page),
    count,
  )
    == header.size
      + if count < 32 {
        difference.start_of(32 * page + count)
      } else {
        difference.size_before(32 * page + 32)
      }

  if count > 0 {
    row = 32 * page + count - 1
    rows_read_back(reading, difference, page, count - 1)
    if difference.changed(row) != 0 { row_reads_back(reading, difference, row) }
  }
}

proof fn page_is_whole(reading: Reading, difference: Difference, page: Int) {
  require is_reading_of(reading, difference), difference.before.size == difference.after.size
  require 0 <= page < difference.page_count()

  spec start = header.size + difference.start_of(32 * page)
  spec room = reading.world_size - page * page_size
  claim format.are_whole(reading.update, start, difference.rows(page), room)

  rows_read_back(reading, difference, page, 32)
  prove every k in 0..32 {
    if has_bit(difference.rows(page), k) {
      format.is_within(
        format.changed_at(
          reading.update,
          format.row_start(reading.update, start, difference.rows(page), k),
        ),
        room - k * row_size,
      )
    }
  } by {
    rows_read_back(reading, difference, page, k)
    row_reads_back(reading, difference, 32 * page + k)
  }
}

proof fn head_reads_back(reading: Reading, difference: Difference, page: Int) {
  require is_reading_of(reading, difference),
    0 <= page < difference.page_count(),
    difference.rows(page) != 0

  spec at = header.size + difference.size_before(32 * page)
  spec start = header.size + difference.start_of(32 * page)
  spec skipped = page - difference.next_page(page)
  claim format.number_size(reading.update, at) > 0
    and at + format.number_size(reading.update, at) + 4 == start
  claim format.number_at(reading.update, at) == skipped
  claim format.rows_at(reading.update, start - 4) == difference.rows(page)

  head_is_placed(difference, page)
}

proof fn pages_read_back(reading: Reading, difference: Difference, count: Int) {
  require is_reading_of(reading, difference), difference.before.size == difference.after.size
  require 0 <= count <= difference.page_count()
  decreases count

  spec last = count - 1
  claim reading.bookmark(count) == Bookmark {
    at: header.size + difference.size_before(32 * count),
    next_page: difference.next_page(count),
  }

  claim if count > 0 { reading.rows(last) == difference.rows(last) }
  claim if count > 0 and difference.rows(last) != 0 {
    reading.rows_start(last) == header.size + difference.start_of(32 * last)
  }

  if count > 0 {
    pages_read_back(reading, difference, last)
    if difference.rows(last) != 0 {
      head_reads_back(reading, difference, last)
      page_is_whole(reading, difference, last)
      rows_read_back(reading, difference, last, 32)
    } else {
      page_is_skipped(difference, last)
      next_page_is_no_earlier(reading, difference, count)
    }
  }
}

pub proof fn page_is_skipped(difference: Difference, page: Int) {
  require page >= 0, difference.rows(page) == 0
  claim difference.size_before(32 * page + 32) == difference.size_before(32 * page)
  claim difference.next_page(page + 1) == difference.next_page(page)
}

proof fn next_page_is_no_earlier(reading: Reading, difference: Difference, page: Int) {
  require is_reading_of(reading, difference), 0 <= page <= difference.page_count()
  decreases difference.page_count() - page

  spec at = header.size + difference.size_before(32 * page)
  claim at == reading.update.size
    or difference.next_page(page) + format.number_at(reading.update, at) >= page

  if page < difference.page_count() {
    if difference.rows(page) != 0 {
      head_reads_back(reading, difference, page)
    } else {
      next_page_is_no_earlier(reading, difference, page + 1)
    }
  }
}

proof fn byte_reads_back(reading: Reading, difference: Difference, i: Int) {
  require is_reading_of(reading, difference), difference.before.size == difference.after.size
  require 0 <= i < reading.world_size
  claim reading.byte(i, difference.before[i]) == difference.after[i]

  row = i / row_size
  pages_read_back(reading, difference, row / 32 + 1)
  prove row_of(difference.before, row)[i % row_size] == difference.before[i]
  prove row_of(difference.after, row)[i % row_size] == difference.after[i]
  if difference.changed(row) != 0 {
    rows_read_back(reading, difference, row / 32, row % 32)
    row_reads_back(reading, difference, row)
  }
}
