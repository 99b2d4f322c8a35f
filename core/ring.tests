import ./helpers { Edits, WorldSize, make_edits }

type SmallDepth = Int where 2 <= it <= 5

fn Ring.world_at(self, age: Size) -> List<u8> {
  var world = List.filled(@world_size, u8(0xee))
  @copy_to(age, edit world)
  world
}

test "it holds what a list of whole copies would" (
  size: WorldSize,
  depth: SmallDepth,
  steps: List<Edits>,
) {
  var ring = Ring.new(size.bytes, depth), world = List.filled(size.bytes, u8(0))
  var copies = List<(Tick, List<u8>)>()
  for step, edits in steps {
    make_edits(edit world, edits)
    ring.record(3 * step, world)
    copies.insert(0, (3 * step, world))
    copies.truncate(depth)

    expect ring.held() == copies.map(entry => entry.0)
    for age, (_, expected) in copies { expect ring.world_at(age) == expected }

    // The pool has exactly the pages that are in use, so none leaks.
    var in_use = Set.of(ring.frames[..ring.size].flat_map(frame => frame.slots))
    _ = in_use.swap_remove(pages.blank)
    expect ring.stored_pages() == in_use.size
  }
}

test "a page is stored once for as long as it doesn't change" {
  var ring = Ring.new(10 * page_size, 4), world = List.filled(10 * page_size, u8(7))
  for tick in 0..20 {
    world[3 * page_size] = u8(tick)
    ring.record(tick, world)
    expect ring.stored_pages() == 9 + min(tick + 1, 4)
  }

  for tick in 20..23 { ring.record(tick, world) }
  expect ring.stored_pages() == 10
}

test "pages that were never used aren't stored" {
  var ring = Ring.new(10 * page_size, 4)
  ring.record(0, List.filled(10 * page_size, u8(0)))
  expect ring.stored_pages() == 0
}

test "there's room for every page to change on every tick" {
  var ring = Ring.new(3 * page_size + 1, 3)
  for tick in 1..20 { ring.record(tick, List.filled(ring.world_size, u8(tick))) }
  expect ring.stored_pages() == 12
  expect ring.world_at(2) == List.filled(ring.world_size, u8(17))
}
