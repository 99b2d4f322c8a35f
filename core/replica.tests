import crc
import random
import ./header { Header }
import ./helpers {
  AnyDepth, Edits, LargeSize, WorldSize, churn, make_edits, plain_apply, plain_differences,
}
import ./pages { block_size }

const our_match = MatchId(0x0807_0605_0403_0201)

// A Replica that keeps a whole copy of each world, newest first.
type PlainReplica { world_size: Size, depth: Size, states: List<(Tick, List<u8>)> = [] }

type Outcome = applied(Tick) | ignored | refused(Refusal)

fn PlainReplica.world_at(self, tick: Tick?) -> List<u8>? {
  if tick is none { return List.filled(@world_size, u8(0)) }
  (try @states.first_where(state => state.0 == tick)).1
}

fn PlainReplica.tick(self) -> Tick? { (try @states.first()).0 }

fn PlainReplica.apply(edit self, update: [u8]) -> Outcome {
  head = header.parse(update) else return :refused(:malformed)
  if head.match_id != our_match { return :refused(:wrong_match(head.match_id)) }
  if head.tick <= (@tick() else -1) { return :ignored }
  var world = @world_at(head.baseline) else return :refused(:missing_baseline(head.baseline else 0))
  if not plain_apply(update[header.size..], edit world) { return :refused(:malformed) }
  checksum = plain_checksum(head.tick, world, head.baseline, update[header.size..])
  if checksum != head.checksum { return :refused(:wrong_checksum) }
  @states.insert(0, (head.tick, world))
  @states.truncate(@depth)
  :applied(head.tick)
}

fn plain_checksum(tick: Tick, world: [u8], baseline: Tick?, differences: [u8]) -> u32 {
  start = u64.wrap(baseline else -1)
  id = our_match.number
  crc.crc32c(0, concat([u64(tick).le_bytes(), world, start.le_bytes(), id.le_bytes(), differences]))
}

type Pair { fast: Replica, plain: PlainReplica, sent: List<List<u8>> = [] }

fn Pair.new(world_size: Size, depth: Depth) -> Pair {
  Pair {
    fast: Replica.new(our_match, world_size, depth),
    plain: PlainReplica { world_size, depth },
  }
}

type Damage = intact | also_intact | flip(u16, u8) | cut(u16)

// Sends a world as differences from `back` ticks ago, or in full if that's 0 or too far. Unlike a
// real server, it may go back to an older starting point, or use one that was refused.
fn Pair.send(edit self, world: [u8], back: Size, damage: Damage) {
  tick = @sent.size
  baseline: Tick? = if 0 < back <= tick { tick - back } else { none }
  before = if baseline is some(start) { @sent[start] } else { List.filled(world.size, u8(0)) }
  var update = List.filled(header.size, u8(0))
  differences = plain_differences(before, world)
  checksum = plain_checksum(tick, world, baseline, differences)
  Header { tick, baseline, match_id: our_match, checksum }.write(edit update)
  update.extend(differences)
  @sent.push(world)

  size = update.size
  match damage {
    :intact | :also_intact => {}
    :flip(at, bits) => update[size - 1 - Int(at) % size] ^= bits
    :cut(at) => update.truncate(Int(at) % size)
  }

  expect outcome(edit @fast, update) == @plain.apply(update)
  expect @fast.tick() == @plain.tick() and @plain.world_at(@plain.tick()) == @fast.world().list()
}

fn outcome(edit replica: Replica, update: [u8]) -> Outcome {
  applied = replica.apply(update) catch refusal { return :refused(refusal) }
  if applied is some(tick) { :applied(tick) } else { :ignored }
}

type SmallDepth = Int where 2 <= it <= 5
type Back = Int where 0 <= it <= 6

test "a Replica does what the plain version does, with any baseline and any damage" (
  size: WorldSize,
  depth: SmallDepth,
  steps: List<(Edits, Back, Damage)>,
) {
  var pair = Pair(size.bytes, depth), world = List.filled(size.bytes, u8(0))
  for (edits, back, damage) in steps {
    make_edits(edit world, edits)
    pair.send(world, back, damage)
  }
}

test "a Replica does what the plain version does, for a world of several blocks" {
  var pair = Pair(2 * block_size + 700, 4), rng = random.new(1)
  var world = List.filled(2 * block_size + 700, u8(0))
  for _ in 0..60 {
    for _ in 0..20 {
      near = rng.below(3) * block_size + rng.between(-40, 40)
      world[near.floor_mod(world.size)] = u8(rng.below(3))
    }

    at = u16(rng.below(1000))
    damage: Damage = match rng.below(8) {
      0 => :flip(at, 0x81)
      1 => :cut(at)
      else => :intact
    }

    pair.send(world, rng.below(6), damage)
  }
}

// A refused update is followed by one from the oldest state, which it would be likeliest to spoil.
test "a Replica does what the plain version does, for a large world all the way round a deep ring" (
  size: LargeSize,
  depth: AnyDepth,
  seed: u32,
) {
  set_time_limit(120s)
  var pair = Pair(size.bytes, depth.ticks), rng = random.new(seed)
  var world = List.filled(size.bytes, u8(0))
  for _ in 0..depth.ticks + 12 {
    churn(edit world, edit rng)
    held = pair.plain.states.map(state => state.0)
    if rng.chance(0.2) {
      at = u16(rng.below(1 << 16))
      pair.send(
        world,
        rng.below(depth.ticks + 2),
        if rng.chance(0.5) { :flip(at, 0x81) } else { :cut(at) },
      )
      pair.send(world, pair.sent.size - (held.last() else pair.sent.size), :intact)
    } else {
      start = held.get(rng.below(held.size + 1)) else pair.sent.size
      pair.send(world, pair.sent.size - start, :intact)
    }
  }

  expect pair.plain.states.size == depth.ticks
}

test "differences after a long run of full states" {
  var pair = Pair(40, 3), world = List.filled(40, u8(0))
  for tick, back in [0, 1, 1] + List.filled(each(1..8), 0) + [each(1..4), 2, 1] {
    world[17 * tick % 40] = u8(tick)
    pair.send(world, back, :intact)
  }
}

test "there's room for every byte of several blocks to change in every update" {
  var pair = Pair(block_size + 700, 3)
  for step in 1..12 {
    damage: Damage = if step % 4 == 0 { :flip(0, 1) } else { :intact }
    pair.send(List.filled(block_size + 700, u8(step)), step % 3, damage)
  }
}
