import ./helpers { Edits, WorldSize, make_edits, plain_differences }

fn differences(states: Ring, since: Size?) -> List<u8> {
  var out = List.filled(max_size(states.world_size), u8(0xee))
  out.truncate(write_differences(states, since, edit out))
  out
}

fn ring_of(worlds: [List<u8>]) -> Ring {
  var states = Ring.new(worlds[0].size, 4)
  for tick, world in worlds { states.record(tick, world) }
  states
}

test "it writes what the plain version does, from every state" (
  size: WorldSize,
  steps: List<Edits>,
) {
  zeros = List.filled(size.bytes, u8(0))
  var states = Ring.new(size.bytes, 3), world = copy zeros, copies = List<List<u8>>()
  for tick, edits in steps {
    make_edits(edit world, edits)
    states.record(tick, world)
    copies.insert(0, world)
    copies.truncate(3)

    expect differences(states, none) == plain_differences(zeros, world)
    for age, before in copies {
      expect differences(states, age) == plain_differences(before, world)
    }
  }
}

test "the format, by hand" {
  var world = List.filled(3 * page_size, u8(0))
  world[2 * page_size + 16] = 0xaa
  world[2 * page_size + 31] = 0xbb
  expect differences(ring_of([world]), none) == [2, 0b10, 0, 0, 0, 0x01, 0x80, 0xaa, 0xbb]
}

test "a byte that changed and changed back isn't sent" {
  expect differences(ring_of([[1, 2], [1, 9], [1, 2]]), 2).is_empty()
}

test "every mask of each half of a row is packed" {
  for mask in 0..256 {
    halves = mask | ((255 - mask) << 8)
    world = List.filled_by(row_size, k => u8(((halves >> k) & 1) * (k + 1)))
    expect differences(ring_of([world]), none) == plain_differences([u8(0); row_size], world)
  }
}

test "long gaps, and pages on both sides of a batch's end" {
  before = List.filled(600 * page_size + 5, u8(1))
  var after = copy before
  for number in [127, 255, 256, 385, 600] { after[number * page_size + 4] = 2 }
  expect differences(ring_of([before, after]), 1) == plain_differences(before, after)
  expect differences(ring_of([before, after]), none)
    == plain_differences(List.filled(after.size, u8(0)), after)
}
