import random
import ./helpers { Edits, WorldSize, make_edits, plain_differences }

type Server { states: Ring, encoder: Encoder }

fn Server.new(world: [u8], depth: Depth) -> Server {
  Server { states: Ring.new(0, world, depth), encoder: Encoder.new(world.size, depth) }
}

fn Server.add(edit self, world: [u8]) {
  @states.record(@states.held()[0] + 1, world)
  @encoder.start_tick()
}

fn Server.differences(edit self, since: Size?) -> List<u8> {
  var out = List.filled(max_size(@states.world_size), u8(0xee))
  out.truncate(@encoder.write_differences(@states, since, edit out))
  out
}

// The differences from one of the worlds to the last.
fn differences(worlds: [List<u8>], since: Size?) -> List<u8> {
  var server = Server(worlds[0], 4)
  for world in worlds[1..] { server.add(world) }
  server.differences(since)
}

test "the encoder writes what the plain version does, from every state" (
  size: WorldSize,
  steps: List<Edits>,
) {
  zeros = List.filled(size.bytes, u8(0))
  var server = Server(zeros, 3), world = copy zeros, copies: List<List<u8>> = [zeros]
  for edits in steps {
    make_edits(edit world, edits)
    server.add(world)
    copies.insert(0, world)
    copies.truncate(3)

    expect server.differences(none) == plain_differences(zeros, world)
    for age, before in copies {
      expect server.differences(age) == plain_differences(before, world)
    }
  }
}

// Ages that jump about make the survey start again, and leave old rows in its lists.
test "the encoder matches the plain version in a deep ring, whichever ages are asked for" (
  seed: u32,
) {
  var rng = random.new(seed), world = List.filled(1700, u8(0))
  var server = Server(world, 12), copies: List<List<u8>> = [world]
  for _ in 0..20 {
    for _ in 0..rng.below(30) { world[rng.below(world.size)] = u8(rng.below(3)) }
    server.add(world)
    copies.insert(0, world)
    copies.truncate(12)
    for _ in 0..rng.below(4) {
      age = rng.below(copies.size)
      expect server.differences(age) == plain_differences(copies[age], world)
    }
  }
}

test "every byte of more than a block changes" {
  (before, after) = (List.filled(block_size + 600, u8(1)), List.filled(block_size + 600, u8(2)))
  expect differences([before, before, after], each(1, 2)) == plain_differences(before, after)
}

test "the format, by hand" {
  var world = List.filled(3 * page_size, u8(0))
  world[2 * page_size + 16] = 0xaa
  world[2 * page_size + 31] = 0xbb
  expect differences([world], none) == [2, 0b10, 0, 0, 0, 0x01, 0x80, 0xaa, 0xbb]
}

test "a byte that changed and changed back isn't sent" {
  expect differences([[1, 2], [1, 9], [1, 2]], 2).is_empty()
}

test "every mask of each half of a row is packed" {
  for mask in 0..256 {
    halves = mask | ((255 - mask) << 8)
    world = List.filled_by(row_size, k => u8(((halves >> k) & 1) * (k + 1)))
    zeros = List.filled(row_size, u8(0))
    expect differences([world], none) == plain_differences(zeros, world)
    expect differences([zeros, world], 1) == plain_differences(zeros, world)
  }
}

test "long gaps, and pages on both sides of a block's end" {
  before = List.filled(600 * page_size + 5, u8(1))
  var after = copy before
  for number in [127, 255, 256, 385, 600] { after[number * page_size + 4] = 2 }
  expect differences([before, after], 1) == plain_differences(before, after)
  expect differences([before, after], none)
    == plain_differences(List.filled(after.size, u8(0)), after)
}
