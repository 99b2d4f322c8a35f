// Several matches at once, whose updates, Updates and Players get mixed up.
import sim
import snapshots { History, MatchId, PacketSettings, Player, Replica, Update }
import tasks { StopReport }

const world_size = 1024
const ones = List.filled(world_size, u8(1))
const twos = List.filled(world_size, u8(2))

fn first_update(edit history: History) -> Update {
  var player = Player.new()
  history.update_for(edit player)
}

// This takes copies, since an isolated call can't change what it captures.
fn baseline_for(take history: History, take player: Player) -> Int? {
  history.update_for(edit player).baseline
}

fn full_state(match_id: MatchId, tick: Size, world: [u8]) -> List<u8> {
  var history = History.new(match_id, tick, world)
  update = first_update(edit history)
  copy history.bytes_of(update)
}

// The id that `wrong_match` gives, or none if the update isn't refused as that.
fn refused_id(edit replica: Replica, update: [u8]) -> u64? {
  _ = replica.apply(update) catch refusal {
    return if refusal is :wrong_match(id) { id.number } else { none }
  }

  none
}

// A server whose world never changes, and one player.
type Room { world: List<u8>, history: History, player: Player, replica: Replica }

fn Room.new(match_id: MatchId, world: [u8]) -> Room {
  Room {
    world,
    history: History.new(match_id, 0, world),
    player: Player.new(),
    replica: Replica.new(match_id, world.size),
  }
}

fn Room.advance(edit self) -> List<u8> {
  @history.record(@history.tick() + 1, @world)
  update = @history.update_for(edit @player)
  copy @history.bytes_of(update)
}

// The player has to apply the update, and then confirms it.
fn Room.receive(edit self, update: [u8], tick: Int) {
  expect @replica.apply(update) == tick and @replica.world() == @world
  expect @player.acknowledge(tick) == :advanced
}

fn Room.play_to(edit self, last: Int) {
  for tick in @history.tick() + 1..=last { @receive(@advance(), tick) }
}

test "a History and a Replica can be asked for their match" (number: u64) {
  expect History.new(MatchId(number), 0, [1]).match_id().number == number
  expect Replica.new(MatchId(number), 1).match_id().number == number
}

test "a late full state from the last match doesn't freeze a player" {
  var room = Room(MatchId(2), twos)
  room.play_to(3)
  expect refused_id(edit room.replica, full_state(MatchId(1), 5000, ones)) == 1
  expect room.replica.tick() == 3 and room.replica.world() == twos
  room.play_to(1000)
}

test "a new Replica refuses that full state too" {
  var replica = Replica.new(MatchId(2), world_size)
  expect refused_id(edit replica, full_state(MatchId(1), 5000, ones)) == 1
  expect replica.tick() is none and replica.world() == List.filled(world_size, u8(0))
}

test "another match's update is refused at any tick, unless its header can't be read" {
  var first = Room(MatchId(1), ones), second = Room(MatchId(2), twos)
  tick = each(2, 3, 4)
  first.play_to(tick - 1)
  second.play_to(3)

  differences = first.advance()
  expect differences.le_i64(8) == tick - 1
  for update in [differences, full_state(MatchId(1), tick, ones)] {
    expect refused_id(edit second.replica, update) == 1
    expect refused_id(edit second.replica, concat([update, [0]])) == 1
    for size in 0..28 { expect second.replica.apply(update[..size]) fails :malformed }
  }

  second.play_to(4)
}

test "the whole id tells matches apart, though their worlds and ticks are the same" {
  numbers = [u64(0), 1 << 32, u64.max_value()]
  own = each(numbers)
  var replica = Replica.new(MatchId(own), world_size)
  for other in numbers.filter(number => number != own) {
    expect refused_id(edit replica, full_state(MatchId(other), 7, ones)) == other
  }

  update = full_state(MatchId(own), 7, ones)
  expect update.size <= 1190
  expect replica.apply(update) == 7 and replica.world() == ones
}

test "an update whose id is overwritten is refused by both matches" {
  var update = full_state(MatchId(1), 7, ones)
  update.store_le64(16, 2)
  var first = Replica.new(MatchId(1), world_size), second = Replica.new(MatchId(2), world_size)
  expect second.apply(update) fails :wrong_checksum
  expect refused_id(edit first, update) == 2
}

test "bytes_of panics on another match's Update of the same tick" {
  sim.allow_panics(1)
  var first = History.new(MatchId(1), 7, ones), second = History.new(MatchId(2), 7, twos)
  update = first_update(edit first)
  has_built_its_own = each(false, true)
  if has_built_its_own { _ = first_update(edit second) }

  expect tasks.isolated(() => first.bytes_of(update).size) == 1190
  expect tasks.isolated(() => second.bytes_of(update).size) fails StopReport { reason: :panic, .. }
}

test "Updates are only equal within a match" {
  var first = History.new(MatchId(1), 7, ones), second = History.new(MatchId(2), 7, twos)
  update = first_update(edit first)
  expect first_update(edit first) == update
  expect first_update(edit second) != update
}

test "update_for panics on another match's Player, whether or not they've acknowledged" {
  sim.allow_panics(1)
  var first = History.new(MatchId(1), 7, ones), second = History.new(MatchId(2), 7, twos)
  var player = Player.new()
  _ = first.update_for(edit player)
  has_acknowledged = each(true, false)
  if has_acknowledged { expect player.acknowledge(7) == :advanced }
  second.record(8, twos)

  expect tasks.isolated(() => baseline_for(second, player)) fails StopReport { reason: :panic, .. }
  expect tasks.isolated(() => baseline_for(second, Player.new())) is none
}

type Side = Int where 0 <= it <= 1
type Step = advance(Side) | deliver(number: u8, to: Side)
data Message { sender: Side, tick: Int, bytes: List<u8> }

test "two matches share a network, where any update may reach either player" (
  id: u64,
  differing_bit: u8,
  steps: List<Step>,
) {
  ids = [id, id ^ (u64(1) << (differing_bit % 64))]
  var rooms = [Room(MatchId(ids[0]), ones), Room(MatchId(ids[1]), twos)], sent = List<Message>()
  for step in steps {
    match step {
      :advance(sender) => {
        bytes = rooms[sender].advance()
        sent.push(Message { sender, tick: rooms[sender].history.tick(), bytes })
      }
      :deliver(number, to) => if not sent.is_empty() {
        message = sent[Int(number) % sent.size]
        edit room = rooms[to]
        if message.sender != to {
          before = copy room.replica.world()
          expect refused_id(edit room.replica, message.bytes) == ids[message.sender]
          expect room.replica.world() == before
        } else if message.tick > (room.player.confirmed else -1) {
          room.receive(message.bytes, message.tick)
        }
      }
    }
  }

  for edit room in rooms { room.play_to(room.history.tick() + 1) }
}

fn packets_baseline_for(take history: History, take player: Player) -> Int? {
  history.packets_for(edit player, 1).baseline
}

test "a Player who got packets from one match gets none from another" {
  sim.allow_panics(1)
  var ours = History.new(MatchId(1), 1, ones, packets: PacketSettings {}), player = Player.new()
  theirs = History.new(MatchId(2), 1, twos, packets: PacketSettings {})
  _ = ours.packets_for(edit player, 1)
  expect player.acknowledge(1) == :advanced and packets_baseline_for(ours, player) == 1
  expect tasks.isolated(() => packets_baseline_for(theirs, player)) fails StopReport { .. }
}
