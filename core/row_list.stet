// Some of a world's rows, grouped by block.

import ./pages { Row, page_size, row_size }

// An entry is 2 bytes that say where the row starts in its block, and then the row.
pub const entry_size = 2 + row_size

// `starts` says where each block's entries begin, and then where the last block's end.
pub data RowList { starts: List<Size>, entries: List<u8> }

// Sets aside enough for every row. The system only supplies the part that's used.
pub fn RowList.new(world_size: Size) -> RowList {
  RowList {
    starts: List<Size>.filled(pages.blocks_for(world_size) + 1, 0),
    entries: List.filled(pages.count_for(world_size) * 32 * entry_size, u8(0)),
  }
}

pub fn RowList.block_count(self) -> Int { @starts.size - 1 }

pub inline fn RowList.entries_in(self, block: Size) -> [u8] {
  @entries[@starts[block]..@starts[block + 1]]
}

// `visit` gets where each row starts in the block, and its bytes.
pub inline fn RowList.each_in(self, block: Size, visit: fn(Size, Row)) {
  entries = @entries_in(block)
  var at: Size = 0
  while at <= entries.size - entry_size {
    visit(entries.load_le16(at), pages.row_at(entries, at + 2))
    at += entry_size
  }
}

pub inline fn write_entry(offset: u16, row: Row, edit entries: [u8], at: Size) {
  edit entry = entries[at..at + entry_size]
  entry.store_le16(0, offset)
  entry[2..].copy_from(row)
}
