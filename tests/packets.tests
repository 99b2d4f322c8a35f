// Updates that are sent as packets, to players who lose some of them.
import snapshots { History, MatchId, PacketSettings, Packets, Player, Replica }

const our_match = MatchId(1)

fn filled(size: Size, value: Int) -> List<u8> { List.filled(size, u8(value)) }

// A world that starts at tick 1 as all ones, and whose first byte then becomes each tick's number.
fn world_at(size: Size, tick: Int) -> List<u8> { [u8(tick)] + filled(size - 1, 1) }

fn server(size: Size, settings: PacketSettings = PacketSettings {}) -> History {
  History.new(our_match, 1, filled(size, 1), packets: settings)
}

fn client(size: Size, settings: PacketSettings = PacketSettings {}) -> Replica {
  Replica.new(our_match, size, packets: settings)
}

fn advance(edit history: History) {
  tick = history.tick() + 1
  history.record(tick, world_at(history.world_size(), tick))
}

fn bytes_of(history: History, packets: Packets) -> List<List<u8>> {
  List.filled_by(packets.size, index => copy history.packet_of(packets, index))
}

fn request(edit history: History, edit player: Player, budget: Size = 1000) -> List<List<u8>> {
  packets = history.packets_for(edit player, budget)
  bytes_of(history, packets)
}

fn full_state(take history: History) -> List<List<u8>> {
  var player = Player.new()
  request(edit history, edit player)
}

// The ticks that there are to acknowledge.
fn deliver(edit replica: Replica, packets: [List<u8>]) -> List<Int> {
  var ticks = List<Int>()
  for bytes in packets {
    if replica.receive(bytes) is some(tick) { ticks.push(tick) }
  }

  ticks
}

// A player who has applied and confirmed the newest tick.
fn join(edit history: History, edit replica: Replica) -> Player {
  var player = Player.new()
  expect deliver(edit replica, request(edit history, edit player)) == [history.tick()]
  expect player.acknowledge(history.tick()) == :advanced
  player
}

test "any 10 of a full state's 12 packets are enough, forward or backward" {
  packets = full_state(server(10_000))
  expect packets.size == 12 and packets.all(bytes => bytes.size <= 1200)
  for second in 0..12 {
    for first in 0..second {
      var kept = packets[..first] + packets[first + 1..second] + packets[second + 1..]
      for _ in 0..2 {
        var replica = client(10_000)
        expect deliver(edit replica, kept[..9]) == []
        expect replica.receive(kept[9]) == 1 and replica.world() == filled(10_000, 1)
        expect deliver(edit replica, [packets[first], packets[second]]) == []
        kept.reverse()
      }
    }
  }
}

test "no nine of them are, though each comes twice" {
  packets = full_state(server(10_000))
  for kept in 0..1 << 12 {
    if kept.count_ones() != 9 { continue }
    var replica = client(10_000)
    for number in 0..24 {
      if ((kept >> (number % 12)) & 1) == 1 { expect replica.receive(packets[number % 12]) is none }
    }

    expect replica.tick() is none and replica.world() == filled(10_000, 0)
  }
}

test "there are 10 packets with no spares and 20 with 100%, and the last 10 are enough" {
  (spare_percent, count) = each((0, 10), (100, 20))
  settings = PacketSettings { spare_percent }
  packets = full_state(server(10_000, settings))
  var replica = client(10_000, settings)
  expect packets.size == count and deliver(edit replica, packets.last_items(10)) == [1]
  expect replica.world() == filled(10_000, 1)
}

test "two groups with 10 spares each survive the loss of any 20 packets in a row" {
  packets = full_state(server(100_000))
  expect packets.size == 99 + 20
  for start in 0..=99 {
    var replica = client(100_000)
    expect deliver(edit replica, packets[..start] + packets[start + 20..]) == [1]
    expect replica.world() == filled(100_000, 1)
  }
}

test "they don't survive the loss of 11 from one group, until one of those arrives late" {
  packets = full_state(server(100_000))
  var replica = client(100_000)
  for number, bytes in packets {
    if number > 20 or number % 2 == 1 { expect replica.receive(bytes) is none }
  }

  expect replica.receive(packets[2 * each(0..=10)]) == 1 and replica.world() == filled(100_000, 1)
}

test "damaged and stray packets are refused, and merely count as lost" {
  packets = full_state(server(10_000))
  var replica = client(10_000)
  expect deliver(edit replica, packets[..3]) == []

  var damaged = copy packets[3]
  for bit in 0..8 * damaged.size {
    damaged[bit / 8] ^= u8(1) << (bit % 8)
    expect replica.receive(damaged) fails :malformed
    damaged[bit / 8] ^= u8(1) << (bit % 8)
  }

  for size in 0..packets[3].size { expect replica.receive(packets[3][..size]) fails :malformed }
  expect deliver(edit replica, packets[4..7]) == []

  smaller = full_state(server(10_000, PacketSettings { size: 600 }))
  expect replica.receive(smaller[3]) fails :malformed
  stray = full_state(History.new(MatchId(9), 5000, filled(10_000, 9), packets: PacketSettings {}))
  expect replica.receive(stray[3]) fails :wrong_match(MatchId { number: 9 })

  expect deliver(edit replica, packets[7..10]) == []
  expect replica.receive(packets[10]) == 1 and replica.world() == filled(10_000, 1)
}

test "small differences are a packet and a spare, which players share whatever their budget" {
  var history = server(10_000), replica = client(10_000), other_replica = client(10_000)
  var player = join(edit history, edit replica), other = join(edit history, edit other_replica)
  advance(edit history)

  packets = history.packets_for(edit player, 1000)
  expect packets.size == 2 and history.packets_for(edit other, 1) == packets
  bytes = history.packet_of(packets, each(0, 1))
  expect bytes.size <= 84 and replica.receive(bytes) == 2 and replica.world() == world_at(10_000, 2)
}

test "only the three newest differences are gathered" {
  var history = server(10_000), replica = client(10_000)
  var player = join(edit history, edit replica), sent = Map<Int, List<List<u8>>>()
  for tick in 2..=5 {
    history.record(tick, filled(10_000, tick))
    sent[tick] = request(edit history, edit player)
    expect sent[tick].size == 12 and deliver(edit replica, sent[tick][..9]) == []
  }

  expect replica.receive(sent[2][9]) is none
  expect replica.receive(sent[4][9]) == 4 and replica.world() == filled(10_000, 4)
  expect replica.receive(sent[3][9]) is none
  expect replica.receive(sent[5][11]) == 5 and replica.world() == filled(10_000, 5)
}

fn numbers_of(packets: Packets) -> List<Size> {
  List.filled_by(packets.size, index => packets.number_at(index))
}

fn from_to(first: Size, last: Size) -> List<Size> {
  List.filled_by(last + 1 - first, index => first + index)
}

test "a budget of 25 brings a large full state in four ticks" {
  var history = server(100_000), replica = client(100_000), player = Player.new()
  for tick in 1..=4 {
    applied = deliver(edit replica, request(edit history, edit player, 25))
    expect applied.size == Int(tick == 4)
    if tick < 4 { advance(edit history) }
  }

  expect replica.tick() == 1 and replica.world() == filled(100_000, 1)
  acknowledges = each(true, false)
  if acknowledges { expect player.acknowledge(1) == :advanced }
  advance(edit history)
  packets = history.packets_for(edit player, 25)
  if acknowledges {
    expect packets.baseline == 1 and deliver(edit replica, bytes_of(history, packets)) == [5]
    expect replica.world() == world_at(100_000, 5)
  } else {
    expect packets.tick == 1 and packets.baseline is none
    expect numbers_of(packets) == from_to(100, 118) + from_to(0, 5)
  }
}

test "a later player shares the full state, until it's half the depth old" {
  var history = server(100_000), first = Player.new(), second = Player.new()
  opening = history.packets_for(edit first, 25)
  opening_bytes = bytes_of(history, opening)
  for _ in 2..=16 {
    advance(edit history)
    _ = history.packets_for(edit first, 25)
  }

  var replica = client(100_000)
  late = history.packets_for(edit second, 25)
  expect late.tick == 1 and numbers_of(late) == from_to(0, 24)
  expect bytes_of(history, late) == opening_bytes and deliver(edit replica, opening_bytes) == []
  expect second.acknowledge(16) == :never_sent

  for tick in 17..=20 {
    advance(edit history)
    packets = history.packets_for(edit second, 25)
    expect packets.tick == 17
      and numbers_of(packets) == from_to(25 * (tick - 17), 25 * (tick - 16) - 1)
    expect deliver(edit replica, bytes_of(history, packets)).size == Int(tick == 20)
  }

  expect replica.tick() == 17 and replica.world() == world_at(100_000, 17)
}

// Players who've confirmed ticks 1 to 4, and their packets for tick 5. Only the last of those
// differences starts from a tick that the Replica lacks.
fn from_four_baselines(edit replica: Replica) -> List<List<List<u8>>> {
  var history = server(10_000), players = List<Player>()
  for tick in 1..=4 {
    var player = Player.new()
    update = history.update_for(edit player)
    if tick < 4 { expect replica.apply(history.bytes_of(update)) == tick }
    expect player.acknowledge(tick) == :advanced
    players.push(player)
    history.record(tick + 1, filled(10_000, tick + 1))
  }

  var sent = List<List<List<u8>>>()
  for edit player in players { sent.push(request(edit history, edit player)) }
  sent
}

test "of one tick's differences, those with the earliest baseline are dropped or never begun" {
  var replica = client(10_000)
  sent = from_four_baselines(edit replica)
  for at in each([0, 1, 2, 3], [3, 2, 1, 0]) { expect deliver(edit replica, sent[at][..9]) == [] }
  expect deliver(edit replica, sent[0]) == []
  expect replica.receive(sent[1][9]) == 5 and replica.world() == filled(10_000, 5)
}

test "an update that's refused is forgotten, and can be gathered again" {
  var replica = client(10_000)
  refused = from_four_baselines(edit replica)[3]
  for _ in 0..2 {
    expect deliver(edit replica, refused[..9]) == []
    expect replica.receive(refused[9]) fails :missing_baseline(4)
    expect replica.tick() == 3 and replica.world() == filled(10_000, 3)
  }
}

test "another match's packet is refused as that, whatever its tick or its world" {
  var history = server(100), replica = client(100)
  _ = join(edit history, edit replica)
  world = filled(each(1, 100, 100_000), 9)
  stray = full_state(History.new(MatchId(9), each(0, 1, 2), world, packets: PacketSettings {}))
  expect replica.receive(stray[0]) fails :wrong_match(MatchId { number: 9 })
}

test "a packet for a world of another size doesn't disturb the update that's being gathered" {
  packets = full_state(server(10_000))
  var replica = client(10_000)
  expect deliver(edit replica, packets[..9]) == []
  expect replica.receive(full_state(server(each(9_999, 100_000)))[9]) fails :malformed
  expect replica.receive(packets[9]) == 1 and replica.world() == filled(10_000, 1)
}

test "the smallest and the largest packets carry any world, even an empty one" {
  size = each(0, 1, 70_000)
  settings = PacketSettings { size: each(256, 65_507), spare_percent: 100 }
  packets = full_state(server(size, settings))
  expect packets.all(bytes => bytes.size <= settings.size)

  var replica = client(size, settings)
  expect deliver(edit replica, packets.reversed()) == [1] and replica.world() == filled(size, 1)
}
