// A server and its players, for the tests of packets.

import ./history { History, Packets }
import ./layout { PacketSettings }
import ./match_id { MatchId }
import ./player { Player }
import ./replica { Replica }
import ./ring { Depth }

pub const our_match = MatchId(1)

pub fn filled(size: Size, value: Int) -> List<u8> { List.filled(size, u8(value)) }

// A world that starts at tick 1 as all ones, and whose first byte then becomes each tick's number,
// modulo 256.
pub fn world_at(size: Size, tick: Int) -> List<u8> { [u8.wrap(tick)] + filled(size - 1, 1) }

pub fn server(
  size: Size,
  settings: PacketSettings = PacketSettings {},
  depth: Depth = 32,
) -> History {
  History.new(our_match, 1, filled(size, 1), depth, settings)
}

pub fn client(
  size: Size,
  settings: PacketSettings = PacketSettings {},
  depth: Depth = 32,
) -> Replica {
  Replica.new(our_match, size, depth, settings)
}

// Records one tick, whose number is `step` more than the last.
pub fn advance(edit history: History, step: Int = 1) {
  tick = history.tick() + step
  history.record(tick, world_at(history.world_size(), tick))
}

// Records each tick up to that one.
pub fn advance_to(edit history: History, tick: Int) {
  while history.tick() < tick { advance(edit history) }
}

pub fn bytes_of(history: History, packets: Packets) -> List<List<u8>> {
  List.filled_by(packets.size, index => copy history.packet_of(packets, index))
}

pub fn request(edit history: History, edit player: Player, budget: Size = 1000) -> List<List<u8>> {
  packets = history.packets_for(edit player, budget)
  bytes_of(history, packets)
}

pub fn full_state(take history: History) -> List<List<u8>> {
  var player = Player.new()
  request(edit history, edit player)
}

// The ticks that there are to acknowledge.
pub fn deliver(edit replica: Replica, packets: [List<u8>]) -> List<Int> {
  var ticks = List<Int>()
  for bytes in packets {
    if replica.receive(bytes) is some(tick) { ticks.push(tick) }
  }

  ticks
}

// A player who has applied and confirmed the newest tick.
pub fn join(edit history: History, edit replica: Replica) -> Player {
  var player = Player.new()
  expect deliver(edit replica, request(edit history, edit player)) == [history.tick()]
  expect player.acknowledge(history.tick()) == :advanced
  player
}

pub fn numbers_of(packets: Packets) -> List<Size> {
  List.filled_by(packets.size, index => packets.number_at(index))
}

pub fn from_to(first: Size, last: Size) -> List<Size> {
  List.filled_by(last + 1 - first, index => first + index)
}

pub fn is_full_state(packets: Packets, tick: Int, numbers: [Size]) -> Bool {
  packets.baseline is none and packets.tick == tick and numbers_of(packets) == numbers
}

// A player whose link carries the first `capacity` packets of each request, or else all of them.
pub data Joiner {
  budget: Size,
  capacity: Size? = none,
  player: Player = Player.new(),
  replica: Replica = client(100_000),
}

// A player who has made their first request.
pub fn begin(edit history: History, budget: Size) -> Joiner {
  var joiner = Joiner { budget }
  _ = joiner.ask(edit history)
  joiner
}

pub fn Joiner.ask(edit self, edit history: History) -> Packets {
  packets = history.packets_for(edit @player, @budget)
  for index in 0..min(packets.size, @capacity else packets.size) {
    _ = @replica.receive(history.packet_of(packets, index))
  }

  packets
}

// Records each tick up to that one, and only asks on the last.
pub fn Joiner.ask_at(edit self, edit history: History, tick: Int) -> Packets {
  advance_to(edit history, tick)
  @ask(edit history)
}

// Records each tick up to that one, and asks once on each. Returns what the last brought.
pub fn Joiner.play_to(edit self, edit history: History, tick: Int) -> Packets {
  loop {
    advance(edit history)
    packets = @ask(edit history)
    if history.tick() >= tick { return packets }
  }
}

pub fn Joiner.has_all_ones_at(self, tick: Int) -> Bool {
  @replica.tick() == tick and @replica.world() == filled(100_000, 1)
}
