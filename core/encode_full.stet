// Writes a full state, straight from the newest world, a page at a time.

part of encode

simd fn write_full(world: [u8], edit out: [u8], change: ProofOnly<Difference>) -> Size {
  proved require is_copy_of(world, change.after, 0), world.size == change.page_count() * page_size
  proved require starts_from_zeros(change), out.size >= change.page_count() * max_page_bytes
  claim never panics
  claim terminates
  claim result <= out.size and out[..result] == change.bytes()

  var cursor = Cursor {}
  for number in 0..world.size / page_size {
    write_full_page(number, world.chunk(number, page_size), edit cursor, edit out, change)
  }

  cursor.size
}

type RowBytes = u16 where it <= max_row_bytes

inline fn write_full_page(
  number: Size,
  page: [u8],
  edit cursor: Cursor,
  edit output: [u8],
  change: ProofOnly<Difference>,
) {
  require page.size == page_size
  proved require number < change.page_count(), is_copy_of(page, change.after, number * page_size)
  proved require starts_from_zeros(change), output.size >= change.page_count() * max_page_bytes
  proved require cursor.has_reached(change, number, output)
  claim never panics
  claim terminates
  claim cursor.has_reached(change, number + 1, output)

  changed = nonzero_bytes(page)
  rows = masks.bitmask_x32(row => changed[row] != 0)
  proof nonzero_bytes_differ(change, number, page, changed, rows)
  if rows == 0 { return }

  proof difference.head_is_placed(change, number)
  mask_at = write_leb128(number - cursor.next_page, edit output, cursor.size)
  proof both_have(
    output,
    change.bytes(),
    difference.number_bytes(number - cursor.next_page),
    cursor.size,
  )
  write_mask(rows, edit output, mask_at)
  proof both_have(output, change.bytes(), rows.le_bytes(), mask_at)
  start = mask_at + 4
  size = write_full_rows(
    page,
    changed,
    edit output[start..start + 32 * max_row_bytes],
    change,
    proof_only(number),
  )
  cursor = Cursor { size: start + size, next_page: number + 1 }
}

// A mask for each of a page's rows.
inline fn nonzero_bytes(page: [u8]) -> [u16; 32] {
  require page.size == page_size
  claim never panics
  claim every row in 0..32 {
    every k in 0..row_size { has_bit(result[row], k) == (page[row * row_size + k] != 0) }
  }

  var bytes = [u8(0); 64], changed = [u16(0); 32]
  for line in 0..8 {
    invariant every i in 0..64 * line {
      has_bit(bytes.load_le64(i / 64 * 8), i % 64) == (page[i] != 0)
    }

    mask = masks.bitmask_x64(k => page[64 * line + k] != 0)
    spec was = bytes
    bytes.store_le64(8 * line, mask)
    prove every earlier in 0..line { bytes.load_le64(earlier * 8) == was.load_le64(earlier * 8) }
  }

  for row in 0..32 { changed[row] = bytes.load_le16(2 * row) }
  prove every row in 0..32 {
    every k in 0..row_size { has_bit(changed[row], k) == (page[row * row_size + k] != 0) }
  } by {
    quarter_has_bit(bytes, row, k)
  }

  changed
}

// Every row is written, and one that's all zeros is then overwritten by the next. Returns their
// size.
inline fn write_full_rows(
  page: [u8],
  changed: [u16; 32],
  edit out: [u8],
  change: ProofOnly<Difference>,
  number: ProofOnly<Size>,
) -> Size {
  require page.size == page_size, out.size == 32 * max_row_bytes
  spec start = change.start_of(32 * number)
  proved require number < change.page_count(), is_copy_of(page, change.after, number * page_size)
  proved require every row in 0..32 { changed[row] == change.changed(32 * number + row) }
  claim never panics
  claim result <= out.size and start + result == change.size_before(32 * number + 32)
  claim is_copy_of(out[..result], change.bytes(), start)

  var sizes: [RowBytes; 32] = [0; 32]
  for row in 0..32 {
    invariant every done in 0..row { sizes[done] == change.body(32 * number + done).size }

    sizes[row] = if changed[row] == 0 { 0 } else { u16(changed[row].count_ones()) + 2 }
  }

  for line in 0..8 { out.prefetch(2048 + 64 * line) }
  var at: Size = 0
  for row in 0..32 {
    invariant start + at
      == if row < 32 {
        change.start_of(32 * number + row)
      } else {
        change.size_before(32 * number + 32)
      }

    values = pages.row_at(page, row * row_size)
    prove values == change.values(32 * number + row)
    write_row(changed[row], values, edit out, at)
    proof body_is_written(change, 32 * number + row, out, at)
    at += sizes[row]
  }

  at
}
