import crc
import sim
import tasks { StopReport }

const our_match = MatchId(1)

// A server and one player, who has applied tick 1.
type Game { history: History, player: Player, replica: Replica }

fn Game.unconfirmed(world: [u8], depth: Depth, replica_depth: Depth) -> Game {
  var game = Game {
    history: History.new(our_match, 1, world, depth),
    player: Player.new(),
    replica: Replica.new(our_match, world.size, replica_depth),
  }

  expect game.replica.apply(game.update()) == 1
  game
}

// Here they've confirmed it too.
fn Game.new(world: [u8], depth: Depth = 4) -> Game {
  var game = Game.unconfirmed(world, depth, depth)
  expect game.player.acknowledge(1) == :advanced
  game
}

fn Game.update(edit self) -> List<u8> {
  update = @history.update_for(edit @player)
  copy @history.bytes_of(update)
}

fn Game.advance(edit self, world: [u8]) -> List<u8> {
  @history.record(@history.tick() + 1, world)
  @update()
}

test "a change that the player saw is undone, though it's not among the differences" {
  var game = Game([1, 2])
  expect game.replica.apply(game.advance([1, 9])) == 2

  // Tick 2 isn't confirmed, so this starts from tick 1, which has the same world.
  expect game.replica.apply(game.advance([1, 2])) == 3
  expect game.replica.world() == [1, 2]
}

test "a late or repeated update is ignored" {
  var game = Game([1])
  second = game.advance([2])
  third = game.advance([3])
  expect game.replica.apply(third) == 3
  expect game.replica.apply(second) is none and game.replica.apply(third) is none
  expect game.replica.tick() == 3 and game.replica.world() == [3]
}

test "a full state clears what the player had" {
  var game = Game([7, 7], depth: 2)
  _ = game.advance([7, 8])
  expect game.replica.apply(game.advance([0, 8])) == 3
  expect game.replica.world() == [0, 8]
}

// The update with each end that could be lost, and with each bit flipped.
fn damaged_copies(update: [u8]) -> List<List<u8>> {
  var damaged = List.filled_by(update.size, size => copy update[..size])
  for bit in 0..8 * update.size {
    var flipped = copy update
    flipped[bit / 8] ^= u8(1) << (bit % 8)
    damaged.push(flipped)
  }

  damaged
}

test "no flipped bit or lost end gives a wrong world" {
  before = List.filled(600, u8(1))
  var after = copy before
  after[14..19].fill(2)
  after[599] = 3
  var game = Game(before)
  update = game.advance(after)

  for bytes in damaged_copies(update) {
    expect (game.replica.apply(bytes) catch _ { none }) is none
    expect game.replica.tick() == 1 and game.replica.world() == before
  }

  expect game.replica.apply(update) == 2 and game.replica.world() == after
}

// Each entity fills half a page, and ends with its own CRC-32C. All such worlds of one size have
// the same CRC-32C, whatever their entities hold.
fn self_checked_world(entities: [u8]) -> List<u8> {
  var world = List<u8>()
  for value in entities {
    var fields = [u8(0); 252]
    fields[0] = value
    world.extend(fields)
    world.put_le32(crc.crc32c(0, fields))
  }

  world
}

test "a lost page is noticed, though the entities have their own checksums" {
  var game = Game(self_checked_world([1, 1, 1, 1]))
  update = game.advance(self_checked_world([2, 1, 2, 1]))
  first_page_end = 28 + (update.size - 28) / 2
  expect game.replica.apply(update[..first_page_end]) fails :wrong_checksum
}

test "a damaged baseline is noticed, though the entities have their own checksums" {
  var game = Game(self_checked_world([1, 1]))
  expect game.replica.apply(game.advance(self_checked_world([2, 1]))) == 2
  expect game.player.acknowledge(2) == :advanced

  var update = game.advance(self_checked_world([2, 3]))
  update.store_le64(8, 1)
  expect game.replica.apply(update) fails :wrong_checksum
}

// With so few values, an entity is often the same in two ticks.
type Entity = u8 where it <= 2
type Lag = Int where 1 <= it <= 4

test "no damaged update is applied, even if all the worlds have the same CRC" (
  ticks: [[Entity; 4]; 5],
  lag: Lag,
) {
  worlds = ticks.map(entities => self_checked_world(entities))
  var game = Game(worlds[0])
  for world in worlds[1..4] { _ = game.replica.apply(game.advance(world)) }

  // The longest lag is off the ring, and gets a full state.
  _ = game.player.acknowledge(5 - lag)
  update = game.advance(worlds[4])
  for bytes in damaged_copies(update) {
    expect (game.replica.apply(bytes) catch _ { none }) is none
  }

  expect game.replica.apply(update) == 5 and game.replica.world() == worlds[4]
}

// README.md gives this as a limit.
test "one pattern of damage to four adjacent values gets past the checksum" {
  ones = List.filled(16, u8(1))
  var game = Game.unconfirmed(ones, 32, 32), replica = Replica.new(our_match, 16)
  var update = game.update()
  for k, flips in [u8(0xaf), 0x2d, 0xa4, 0xfc] { update[35 + k] ^= flips }
  expect replica.apply(update) == 1 and replica.world() != ones
}

test "an update for a world of another size is refused" {
  var game = Game([1, 2, 3])
  var smaller = Replica.new(our_match, 2)
  var larger = Replica.new(our_match, 4)
  game.player = Player.new()
  expect smaller.apply(game.update()) fails :malformed
  expect larger.apply(game.update()) fails :wrong_checksum
}

fn refusal_text(take replica: Replica, update: [u8]) -> Text? {
  _ = replica.apply(update) catch refusal { return "{refusal}" }
  none
}

test "each refusal says what went wrong" {
  ones = List.filled(16, u8(1))
  var game = Game.unconfirmed(ones, 32, 32)
  full = game.update()
  expect refusal_text(Replica.new(MatchId(2), 16), full)
    == "the update is for match 1, which isn't this replica's"
  expect refusal_text(Replica.new(our_match, 15), full)
    == "the update is damaged, or is for a larger world"
  expect refusal_text(Replica.new(our_match, 17), full)
    == "the update is damaged, or is for another world"

  expect game.player.acknowledge(1) == :advanced
  expect refusal_text(Replica.new(our_match, 16), game.advance(ones))
    == "the update starts from tick 1, which this replica doesn't have"
}

type Misuse = same_tick | smaller_world | packets_without_settings | receive_without_settings

fn Misuse.commit(self) {
  world = List.filled(100_000, u8(1))
  var history = History.new(our_match, 1, world), player = Player.new()
  var replica = Replica.new(our_match, world.size)
  match self {
    :same_tick => history.record(1, world)
    :smaller_world => history.record(2, world[..99_999])
    :packets_without_settings => _ = history.packets_for(edit player, 200)
    :receive_without_settings => _ = replica.receive([0; 75]) catch _ { none }
  }
}

test "a repeated tick, a world of another size and packets without settings all panic" {
  sim.allow_panics(1)
  misuse = each(Misuse.all)
  expect tasks.isolated(() => misuse.commit()) fails StopReport { reason: :panic, .. }
}

test "differences from tick 1 of another game with the same id are refused" {
  var game = Game([1, 1]), other = Game([5, 5])
  expect game.replica.apply(other.advance([5, 6])) fails :wrong_checksum
  expect game.replica.world() == [1, 1]
}

test "a player who confirms a tick that they lack recovers when it falls off the ring" {
  var game = Game([1], depth: 3)
  _ = game.advance([2])
  expect game.player.acknowledge(2) == :advanced
  expect game.replica.apply(game.advance([3])) fails :missing_baseline(2)
  expect game.replica.apply(game.advance([4])) fails :missing_baseline(2)
  expect game.replica.apply(game.advance([5])) == 5 and game.replica.world() == [5]
}

test "a player who confirms a tick that they were never sent recovers with a true one" {
  world = List.filled(1024, u8(1))
  var game = Game.unconfirmed(world, depth: 32, replica_depth: 32)
  game.history.record(2, world)
  expect game.replica.apply(game.advance(world)) == 3

  expect game.player.acknowledge(2) == :advanced
  expect game.replica.apply(game.advance(world)) fails :missing_baseline(2)

  expect game.player.acknowledge(3) == :advanced
  expect game.replica.apply(game.advance(world)) == 5 and game.replica.world() == world
}

test "a Replica that's shallower than its server refuses what it can't start from" {
  world = List.filled(1024, u8(1))
  var game = Game.unconfirmed(world, depth: 4, replica_depth: 2)
  for tick in 2..=3 {
    full = game.advance(world)
    expect full.le_i64(8) == -1 and game.replica.apply(full) == tick
  }

  expect game.player.acknowledge(1) == :advanced
  expect game.replica.apply(game.advance(world)) fails :missing_baseline(1)

  expect game.player.acknowledge(3) == :advanced
  fifth = game.advance(world)
  expect fifth.le_i64(8) == 3
  expect game.replica.apply(fifth) == 5 and game.replica.world() == world
}

test "the first and the last tick there can be" {
  var history = History.new(our_match, 0, [1])
  var player = Player.new()
  var replica = Replica.new(our_match, 1)
  full = history.update_for(edit player)
  expect replica.apply(history.bytes_of(full)) == 0 and player.acknowledge(0) == :advanced

  history.record(Int.max_value(), [2])
  last = history.update_for(edit player)
  expect last.baseline == 0 and replica.apply(history.bytes_of(last)) == Int.max_value()
}

test "ticks share the pages that didn't change" {
  var world = List.filled(4096, u8(1))
  var history = History.new(our_match, 0, world)
  world[0] = 2
  for tick in 1..10 { history.record(tick, world) }
  expect history.stored_bytes() == 4096 + 512
}
