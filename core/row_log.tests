import random
import ./pages { block_size, page_size }

// Adds a list whose parts have the given numbers of rows, to a log and to a plain model of it.
fn add_list(edit log: RowLog, edit model: List<List<List<u8>>>, row_counts: [Int], mark: Int) {
  log.start_list()
  model.truncate(log.parts.size / log.block_count - 1)
  parts = List.filled_by(
    row_counts.size,
    block => List.filled(row_counts[block] * entry_size, u8.wrap(2 * mark + block)),
  )
  for part in parts {
    // A writer may spoil all of its room.
    log.start_part()
    edit room = log.room()
    room.fill(0xff)
    room[..part.size].copy_from(part)
    log.end_part(part.size)
  }

  model.insert(0, parts)
}

type ListCount = Int where 1 <= it <= 6

test "a RowLog holds what a plain list would, however the lists grow and shrink" (
  seed: u32,
  max_lists: ListCount,
  has_two_blocks: Bool,
) {
  most_rows: List<Int> = if has_two_blocks { [4096, 32] } else { [32] }
  var log = RowLog.new(most_rows.sum() * row_size, max_lists), model = List<List<List<u8>>>()
  var rng = random.new(seed)
  for mark in 0..30 {
    counts = most_rows.map(most => [0, 1, rng.below(most), most, most][rng.below(5)])
    add_list(edit log, edit model, counts, mark)
    if rng.chance(0.2) {
      log.drop_newest_list()
      _ = model.remove(0)
    }

    for age, parts in model {
      for block, part in parts { expect log.entries_in(age, block) == part }
    }
  }
}

test "small lists stay near the start of the room" {
  var log = RowLog.new(block_size + page_size, 8), model = List<List<List<u8>>>()
  for mark in 0..200 {
    add_list(edit log, edit model, [100, 10], mark)
    expect log.parts.all(part => part.end <= log.largest_part + 10 * 110 * entry_size)
  }
}
