// Generated worlds for the tests. They're a few pages long, so that edits often meet.

// Sizes on both sides of a row's end and a page's end.
pub table WorldSize | bytes: Size {
  several_pages     | 1700
  empty             | 0
  one_byte          | 1
  over_a_row        | 17
  under_a_page      | 511
  one_page          | 512
  two_pages         | 1024
}

// With so few values, a byte often goes back to what it was.
pub type Value = u8 where it <= 2
pub type Edit = set(u16, Value) | fill(u16, u8, u8) | invert_all | clear_all
pub type Edits = List<Edit> where it.size <= 4

pub fn make_edits(edit world: [u8], edits: [Edit]) {
  if world.is_empty() { return }
  for change in edits {
    match change {
      :set(at, value) => world[Int(at) * 37 % world.size] = value
      :fill(at, count, value) => world[Int(at) * 37 % world.size..].first_items(count).fill(value)
      :invert_all => for edit byte in world { byte = ~byte }
      :clear_all => world.fill(0)
    }
  }
}
