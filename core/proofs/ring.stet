// Why a Ring stores just what each tick replaced.

part of ring

// The bytes from `start` are the new world's for the first `count`, and then the old one's.
spec fn is_replaced_up_to(step: Difference, start: Int, bytes: [u8], count: Int) -> Bool {
  every i in 0..bytes.size {
    bytes[i]
      == if i < count {
        format.byte_at(step.after, start + i)
      } else {
        format.byte_at(step.before, start + i)
      }
  }
}

proof fn these_rows_differ(step: Difference, page: Int, before: [u8], after: [u8], rows: RowMask) {
  require before.size == page_size, after.size == page_size
  require is_copy_of(before, step.before, page * page_size),
    is_copy_of(after, step.after, page * page_size)
  require every row in 0..32 {
    has_bit(rows, row) == not pages.agree_on_row(before, after, row)
  }

  claim rows == step.rows(page)
  claim every i in 0..page_size { has_bit(rows, i / row_size) or before[i] == after[i] }
}

proof fn entry_is_added(
  step: Difference,
  number: Int,
  earlier: [u8],
  entries: [u8],
  row: Int,
  bytes: pages.Row,
) {
  spec at = earlier.size

  require 0 <= row < block_rows,
    step.marks(number)[row],
    at == rank(step.marks(number), row) * entry_size
  require are_entries_for(step, number, earlier),
    at + entry_size <= entries.size,
    entries[..at] == earlier
  require entries.load_le16(at) == row * row_size,
    bytes == row_of(step.before, number * block_rows + row)
  require every k in 0..row_size { entries[at + 2 + k] == bytes[k] }

  claim are_entries_for(step, number, entries[..at + entry_size])
}

proof fn rest_is_unchanged(step: Difference, number: Int, count: Int) {
  require 0 <= count <= block_pages, step.before.size == step.after.size
  require count == block_pages or number * block_size + count * page_size >= step.after.size
  claim every index in count..block_pages { step.rows(number * block_pages + index) == 0 }

  claim rank(step.marks(number), block_rows) == rank(step.marks(number), 32 * count)

  prove every row in number * block_rows + 32 * count..(number + 1) * block_rows {
    step.changed(row) == 0
  }

  pages.rank_rises(step.marks(number), 32 * count, block_rows)
}
