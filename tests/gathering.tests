// One player whose packets are lost, repeated, reordered and mixed with whole updates. The model is
// the rules for receiving, over sets of packet numbers. It gives each update that's finished to a
// second Replica whole, to see what the answer should be.
import random
import snapshots { History, MatchId, PacketSettings, Percent, Player, Refusal, Replica }
import ../core/helpers { churn }

const match_id = MatchId(1)
const packet_size = 256
const room = packet_size - 47

// A full state's baseline is -1 here.
data Name { tick: Int, baseline: Int }
data Packet { name: Name, number: Size, bytes: List<u8> }

type Answer = nothing | applied(Int) | refused(Refusal)

fn apply(edit replica: Replica, update: [u8]) -> Answer {
  tick = replica.apply(update) catch refusal { return :refused(refusal) }
  :applied(tick else return :nothing)
}

fn receive(edit replica: Replica, bytes: [u8]) -> Answer {
  tick = replica.receive(bytes) catch refusal { return :refused(refusal) }
  :applied(tick else return :nothing)
}

type Model { replica: Replica, gathering: Map<Name, Set<Size>> = Map() }

fn Model.apply(edit self, update: [u8]) -> Answer {
  answer = apply(edit @replica, update)
  newest = @replica.tick() else -1
  @gathering.retain((name, _) => name.tick > newest)
  answer
}

fn Model.receive(edit self, packet: Packet, update: [u8]) -> Answer {
  if packet.name.tick <= (@replica.tick() else -1) { return :nothing }
  @gathering.get_or_insert(packet.name, Set()).add(packet.number)

  names = @gathering.keys().sorted_by(name => (name.tick, name.baseline))
  kept = names.filter(name => name.baseline < 0).last_items(1)
    + names.filter(name => name.baseline >= 0).last_items(3)
  @gathering.retain((name, _) => kept.has(name))

  numbers = @gathering.get(packet.name) else return :nothing
  data = List.filled_by(update.size.ceil_div(room), number => number)
  groups = data.size.ceil_div(64)
  for group in 0..groups {
    if numbers.count(n => n % groups == group) < data.count(n => n % groups == group) {
      return :nothing
    }
  }

  _ = @gathering.swap_remove(packet.name)
  @apply(update)
}

table GameSize    | bytes: Size {
  several_packets | 1500
  one_packet      | 40
  two_groups      | 14_000
}

type SmallDepth = Int where 2 <= it <= 9

test "each packet gets the answer that the rules give" (
  size: GameSize,
  depth: SmallDepth,
  spare_percent: Percent,
  seed: u32,
) {
  set_time_limit(120s)
  settings = PacketSettings { size: packet_size, spare_percent }
  var rng = random.new(seed), worlds = [List.filled(size.bytes, u8(1))].list()
  var history = History.new(match_id, 0, worlds[0], depth, settings), player = Player.new()
  var replica = Replica.new(match_id, size.bytes, depth, settings)
  var model = Model { replica: Replica.new(match_id, size.bytes, depth) }
  var updates = Map<Name, List<u8>>(), in_flight = List<Packet>()

  for tick in 1..=30 {
    var world = copy worlds[tick - 1]
    churn(edit world, edit rng)
    history.record(tick, world)
    worlds.push(world)

    // A second request may follow an acknowledgment, and so have a later baseline. A false one
    // leads to refusals.
    for _ in 0..rng.between(1, 2) {
      if rng.chance(0.5) { _ = player.acknowledge(replica.tick() else -1) }
      if rng.chance(0.1) { _ = player.acknowledge(tick - 1) }
      var copied = copy player
      whole = history.update_for(edit copied)
      updates[Name { tick, baseline: whole.baseline else -1 }] = history.bytes_of(whole)

      packets = history.packets_for(edit player, rng.between(1, 150))
      expect packets.baseline == whole.baseline
      name = Name { tick: packets.tick, baseline: packets.baseline else -1 }
      for index in 0..packets.size {
        bytes = history.packet_of(packets, index)
        expect bytes.size <= packet_size
        in_flight.push(Packet { name, number: packets.number_at(index), bytes })
      }
    }

    // Few packets arrive on most ticks, so that unfinished updates pile up.
    for _ in 0..if rng.chance(0.2) { in_flight.size } else { rng.below(in_flight.size / 3 + 1) } {
      at = rng.below(in_flight.size)
      packet = if rng.chance(0.1) { copy in_flight[at] } else { in_flight.swap_remove(at) }
      update = updates[packet.name]
      if rng.chance(0.005) {
        expect apply(edit replica, update) == model.apply(update)
      } else if rng.chance(0.95) {
        expect receive(edit replica, packet.bytes) == model.receive(packet, update)
      }

      expect replica.tick() == model.replica.tick()
      if replica.tick() is some(newest) { expect replica.world() == worlds[newest] }
    }
  }
}
