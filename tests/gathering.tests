// Which updates a Replica gathers at once, and what it answers to each packet.
import random
import snapshots { History, PacketSettings, Percent, Player, Refusal, Replica }
import ../core/helpers { churn }
import ../core/packet_helpers { client, deliver, filled, join, our_match, request, server }

test "only the three newest differences are gathered" {
  var history = server(10_000), replica = client(10_000)
  var player = join(edit history, edit replica), sent = Map<Int, List<List<u8>>>()
  for tick in 2..=5 {
    history.record(tick, filled(10_000, tick))
    sent[tick] = request(edit history, edit player)
    expect sent[tick].size == 12 and deliver(edit replica, sent[tick][..9]) == []
  }

  expect replica.receive(sent[2][9]) is none
  expect replica.receive(sent[4][9]) == 4 and replica.world() == filled(10_000, 4)
  expect replica.receive(sent[3][9]) is none
  expect replica.receive(sent[5][11]) == 5 and replica.world() == filled(10_000, 5)
}

// Players who've confirmed ticks 1 to 4, and their packets for tick 5. Only the last of those
// differences starts from a tick that the Replica lacks.
fn from_four_baselines(edit replica: Replica) -> List<List<List<u8>>> {
  var history = server(10_000), players = List<Player>()
  for tick in 1..=4 {
    var player = Player.new()
    update = history.update_for(edit player)
    if tick < 4 { expect replica.apply(history.bytes_of(update)) == tick }
    expect player.acknowledge(tick) == :advanced
    players.push(player)
    history.record(tick + 1, filled(10_000, tick + 1))
  }

  var sent = List<List<List<u8>>>()
  for edit player in players { sent.push(request(edit history, edit player)) }
  sent
}

test "of one tick's differences, those with the earliest baseline are dropped or never begun" {
  var replica = client(10_000)
  sent = from_four_baselines(edit replica)
  for at in each([0, 1, 2, 3], [3, 2, 1, 0]) { expect deliver(edit replica, sent[at][..9]) == [] }
  expect deliver(edit replica, sent[0]) == []
  expect replica.receive(sent[1][9]) == 5 and replica.world() == filled(10_000, 5)
}

test "an update that's refused is forgotten, and can be gathered again" {
  var replica = client(10_000)
  refused = from_four_baselines(edit replica)[3]
  for _ in 0..2 {
    expect deliver(edit replica, refused[..9]) == []
    expect replica.receive(refused[9]) fails :missing_baseline(4)
    expect replica.tick() == 3 and replica.world() == filled(10_000, 3)
  }
}

const packet_size = 256
const room = packet_size - 47

// A full state's baseline is -1 here.
data Name { tick: Int, baseline: Int }
data Packet { name: Name, number: Size, bytes: List<u8> }

type Answer = nothing | applied(Int) | refused(Refusal)

fn apply(edit replica: Replica, update: [u8]) -> Answer {
  tick = replica.apply(update) catch refusal { return :refused(refusal) }
  :applied(tick else return :nothing)
}

fn receive(edit replica: Replica, bytes: [u8]) -> Answer {
  tick = replica.receive(bytes) catch refusal { return :refused(refusal) }
  :applied(tick else return :nothing)
}

// The rules for receiving, over sets of packet numbers. It gives each update that's finished to its
// own Replica whole, to see what the answer should be.
type Model { replica: Replica, gathering: Map<Name, Set<Size>> = Map() }

fn Model.apply(edit self, update: [u8]) -> Answer {
  answer = apply(edit @replica, update)
  newest = @replica.tick() else -1
  @gathering.retain((name, _) => name.tick > newest)
  answer
}

fn Model.receive(edit self, packet: Packet, update: [u8]) -> Answer {
  if packet.name.tick <= (@replica.tick() else -1) { return :nothing }
  @gathering.get_or_insert(packet.name, Set()).add(packet.number)

  names = @gathering.keys().sorted_by(name => (name.tick, name.baseline))
  kept = names.filter(name => name.baseline < 0).last_items(1)
    + names.filter(name => name.baseline >= 0).last_items(3)
  @gathering.retain((name, _) => kept.has(name))

  numbers = @gathering.get(packet.name) else return :nothing
  data = List.filled_by(update.size.ceil_div(room), number => number)
  groups = data.size.ceil_div(64)
  for group in 0..groups {
    if numbers.count(n => n % groups == group) < data.count(n => n % groups == group) {
      return :nothing
    }
  }

  _ = @gathering.swap_remove(packet.name)
  @apply(update)
}

table GameSize    | bytes: Size {
  several_packets | 1500
  one_packet      | 40
  two_groups      | 14_000
}

type SmallDepth = Int where 2 <= it <= 9

// One player's packets are lost, repeated, reordered and mixed with whole updates.
test "each packet gets the answer that the rules give" (
  size: GameSize,
  depth: SmallDepth,
  spare_percent: Percent,
  seed: u32,
) {
  set_time_limit(120s)
  settings = PacketSettings { size: packet_size, spare_percent }
  var rng = random.new(seed), worlds = [List.filled(size.bytes, u8(1))].list()
  var history = History.new(our_match, 0, worlds[0], depth, settings), player = Player.new()
  var replica = Replica.new(our_match, size.bytes, depth, settings)
  var model = Model { replica: Replica.new(our_match, size.bytes, depth) }
  var updates = Map<Name, List<u8>>(), in_flight = List<Packet>()

  for tick in 1..=30 {
    var world = copy worlds[tick - 1]
    churn(edit world, edit rng)
    history.record(tick, world)
    worlds.push(world)

    // A second request may follow an acknowledgment, and so have a later baseline. A false one
    // leads to refusals.
    for _ in 0..rng.between(1, 2) {
      if rng.chance(0.5) { _ = player.acknowledge(replica.tick() else -1) }
      if rng.chance(0.1) { _ = player.acknowledge(tick - 1) }
      var copied = copy player
      whole = history.update_for(edit copied)
      updates[Name { tick, baseline: whole.baseline else -1 }] = history.bytes_of(whole)

      packets = history.packets_for(edit player, rng.between(1, 150))
      expect packets.baseline == whole.baseline
      name = Name { tick: packets.tick, baseline: packets.baseline else -1 }
      for index in 0..packets.size {
        bytes = history.packet_of(packets, index)
        expect bytes.size <= packet_size
        in_flight.push(Packet { name, number: packets.number_at(index), bytes })
      }
    }

    // Few packets arrive on most ticks, so that unfinished updates pile up.
    for _ in 0..if rng.chance(0.2) { in_flight.size } else { rng.below(in_flight.size / 3 + 1) } {
      at = rng.below(in_flight.size)
      packet = if rng.chance(0.1) { copy in_flight[at] } else { in_flight.swap_remove(at) }
      update = updates[packet.name]
      if rng.chance(0.005) {
        expect apply(edit replica, update) == model.apply(update)
      } else if rng.chance(0.95) {
        expect receive(edit replica, packet.bytes) == model.receive(packet, update)
      }

      expect replica.tick() == model.replica.tick()
      if replica.tick() is some(newest) { expect replica.world() == worlds[newest] }
    }
  }
}
