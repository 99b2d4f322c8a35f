// Which of an update's packets are enough, when some of them are lost.
import snapshots { History, PacketSettings, Player }
import ../core/packet_helpers {
  advance, client, deliver, filled, full_state, join, our_match, server, world_at,
}

test "any 10 of a full state's 12 packets are enough, forward or backward" {
  packets = full_state(server(10_000))
  expect packets.size == 12 and packets.all(bytes => bytes.size <= 1200)
  for second in 0..12 {
    for first in 0..second {
      var kept = packets[..first] + packets[first + 1..second] + packets[second + 1..]
      for _ in 0..2 {
        var replica = client(10_000)
        expect deliver(edit replica, kept[..9]) == []
        expect replica.receive(kept[9]) == 1 and replica.world() == filled(10_000, 1)
        expect deliver(edit replica, [packets[first], packets[second]]) == []
        kept.reverse()
      }
    }
  }
}

test "no nine of a full state's 12 packets are enough, though each comes twice" {
  packets = full_state(server(10_000))
  for kept in 0..1 << 12 {
    if kept.count_ones() != 9 { continue }
    var replica = client(10_000)
    for number in 0..24 {
      if ((kept >> (number % 12)) & 1) == 1 { expect replica.receive(packets[number % 12]) is none }
    }

    expect replica.tick() is none and replica.world() == filled(10_000, 0)
  }
}

test "a full state has 10 packets with no spares and 20 with 100%, and the last 10 are enough" {
  (spare_percent, count) = each((0, 10), (100, 20))
  settings = PacketSettings { spare_percent }
  packets = full_state(server(10_000, settings))
  var replica = client(10_000, settings)
  expect packets.size == count and deliver(edit replica, packets.last_items(10)) == [1]
  expect replica.world() == filled(10_000, 1)
}

test "two groups with 10 spares each survive the loss of any 20 packets in a row" {
  packets = full_state(server(100_000))
  expect packets.size == 99 + 20
  for start in 0..=99 {
    var replica = client(100_000)
    expect deliver(edit replica, packets[..start] + packets[start + 20..]) == [1]
    expect replica.world() == filled(100_000, 1)
  }
}

test "losing 11 packets of a group with 10 spares holds an update up until one of them arrives" {
  packets = full_state(server(100_000))
  var replica = client(100_000)
  for number, bytes in packets {
    if number > 20 or number % 2 == 1 { expect replica.receive(bytes) is none }
  }

  expect replica.receive(packets[2 * each(0..=10)]) == 1 and replica.world() == filled(100_000, 1)
}

test "small differences are a packet and a spare, which players share whatever their budget" {
  var history = server(10_000), replica = client(10_000), other_replica = client(10_000)
  var player = join(edit history, edit replica), other = join(edit history, edit other_replica)
  advance(edit history)

  packets = history.packets_for(edit player, 1000)
  expect packets.size == 2 and history.packets_for(edit other, 1) == packets
  bytes = history.packet_of(packets, each(0, 1))
  expect bytes.size <= 84 and replica.receive(bytes) == 2 and replica.world() == world_at(10_000, 2)
}

test "a world of zeros takes no room, and its full state is a header in either of two packets" {
  var world = filled(100_000, 0), player = Player.new(), replica = client(100_000)
  var history = History.new(our_match, 1, world, packets: PacketSettings {})
  update = history.update_for(edit player)
  expect history.bytes_of(update).size == 28 and history.stored_bytes() == 0

  packets = full_state(history)
  expect packets.map(bytes => bytes.size) == [75, 75]
  expect replica.receive(packets[each(0, 1)]) == 1 and replica.world() == world

  for (tick, stored) in [(2, 512), (3, 1024)] {
    world[0] = u8(tick)
    history.record(tick, world)
    expect history.stored_bytes() == stored
  }
}

test "the smallest and the largest packets carry any world, even an empty one" {
  size = each(0, 1, 70_000)
  settings = PacketSettings { size: each(256, 65_507), spare_percent: 100 }
  packets = full_state(server(size, settings))
  expect packets.all(bytes => bytes.size <= settings.size)

  var replica = client(size, settings)
  expect deliver(edit replica, packets.reversed()) == [1] and replica.world() == filled(size, 1)
}
