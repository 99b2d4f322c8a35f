import ./helpers { Edits, WorldSize, make_edits }

type SmallDepth = Int where 2 <= it <= 5

fn Ring.add(edit self, tick: Tick, world: [u8]) {
  @record(tick, world)
  expect @checksum == header.checksum_of(tick, world)
}

fn Ring.world_at(self, age: Size) -> List<u8> {
  var world = copy @newest
  for step, frame in @frames[..age] {
    var own_rows = List.filled(frame.own_rows.size, u32(0))
    for block in 0..@rows.block_count {
      for entry in @rows.entries_in(step, block).chunks(entry_size) {
        at = block * block_size + entry.load_le16(0)
        world[at..at + row_size].copy_from(entry[2..])
        own_rows[at / page_size] |= u32(1) << (at / row_size % 32)
      }
    }

    expect own_rows == frame.own_rows
  }

  world.truncate(@world_size)
  world
}

// `versions` counts how often each page has changed, starting from zeros.
type Whole { tick: Tick, world: List<u8>, versions: List<Int> }

fn Whole.then(self, tick: Tick, world: [u8]) -> Whole {
  versions = List.filled_by(
    @versions.size,
    number => @versions[number]
      + Int(@world.chunk_up_to(number, page_size) != world.chunk_up_to(number, page_size)),
  )
  Whole { tick, world, versions }
}

test "a Ring holds what a list of whole copies would" (
  size: WorldSize,
  depth: SmallDepth,
  first: Edits,
  steps: List<Edits>,
) {
  var world = List.filled(size.bytes, u8(0))
  zeros = Whole { tick: 0, world, versions: List.filled(pages.count_for(size.bytes), 0) }
  make_edits(edit world, first)
  var ring = Ring.new(0, world, depth), copies = [zeros.then(0, world)].list()
  for step, edits in steps {
    make_edits(edit world, edits)
    ring.add(3 * step + 3, world)
    copies.insert(0, copies[0].then(3 * step + 3, world))
    copies.truncate(depth)

    expect ring.held() == copies.map(kept => kept.tick)
    for age, kept in copies { expect ring.world_at(age) == kept.world }

    // It counts exactly the pages that are in use, apart from those that were never written.
    var in_use = Set<(Int, Int)>()
    for kept in copies {
      for number, version in kept.versions {
        if version > 0 { in_use.add((number, version)) }
      }
    }

    expect ring.stored_pages() == in_use.size
  }
}

test "a page is stored once for as long as it doesn't change" {
  var world = List.filled(10 * page_size, u8(7))
  world[3 * page_size] = 0
  var ring = Ring.new(0, world, 4)
  for tick in 1..20 {
    world[3 * page_size] = u8(tick)
    ring.add(tick, world)
    expect ring.stored_pages() == 9 + min(tick + 1, 4)

    // The older page shares all but one of its rows too.
    expect ring.rows.entries_in(0, 0).size == entry_size
  }

  for tick in 20..23 { ring.add(tick, world) }
  expect ring.stored_pages() == 10
}

test "pages that were never used aren't stored" {
  expect Ring.new(0, List.filled(10 * page_size, u8(0)), 4).stored_pages() == 0
}

test "there's room for every page to change on every tick" {
  var ring = Ring.new(1, List.filled(3 * page_size + 1, u8(1)), 3)
  for tick in 2..20 { ring.add(tick, List.filled(ring.world_size, u8(tick))) }
  expect ring.stored_pages() == 12
  expect ring.world_at(2) == List.filled(ring.world_size, u8(17))
}
