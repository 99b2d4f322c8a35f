// Sends a large world's full state, and then differences in every byte, as the smallest packets and
// as the largest. The spares arrive first, so all the data is worked out. It panics if a world
// is wrong, and prints how long it took. The argument is the world's size in MiB.
import random
import snapshots { History, MatchId, PacketSettings, PacketSize, Player, Replica }
import ../bench/arguments { number_at }

const match_id = MatchId(1)
const depth = 2

fn play(world_size: Size, size: PacketSize) {
  settings = PacketSettings { size, spare_percent: 100 }
  var rng = random.new(1), player = Player.new()
  var world = rng.bytes(world_size)
  var history = History.new(match_id, 0, world, depth, settings)
  var replica = Replica.new(match_id, world_size, depth, settings)

  for tick in 1..=2 {
    for edit byte in world { byte = ~byte }
    history.record(tick, world)

    start = Clock.monotonic()
    packets = history.packets_for(edit player, Int.max_value())
    packed = Clock.monotonic()

    for index in reverse 0..packets.size {
      if replica.receive(history.packet_of(packets, index)) is some(applied) {
        _ = player.acknowledge(applied)
      }
    }

    if player.confirmed != tick or replica.world() != world { panic("tick {tick} is wrong") }
    times = "{packed - start} to make, and {Clock.monotonic() - packed} to receive"
    Console.print("{packets.size} packets of {size} bytes took {times}")
  }
}

fn main() {
  mebibytes = number_at(0, 16)
  play(mebibytes << 20, 256)
  play(mebibytes << 20, 65_507)
}
