// Packets that are damaged, or that were meant for another Replica.
import snapshots { History, MatchId, PacketSettings }
import ../core/packet_helpers { client, deliver, filled, full_state, join, server }

test "damaged and stray packets are refused, and merely count as lost" {
  packets = full_state(server(10_000))
  var replica = client(10_000)
  expect deliver(edit replica, packets[..3]) == []

  var damaged = copy packets[3]
  for bit in 0..8 * damaged.size {
    damaged[bit / 8] ^= u8(1) << (bit % 8)
    expect replica.receive(damaged) fails :malformed
    damaged[bit / 8] ^= u8(1) << (bit % 8)
  }

  for size in 0..packets[3].size { expect replica.receive(packets[3][..size]) fails :malformed }
  expect deliver(edit replica, packets[4..7]) == []

  smaller = full_state(server(10_000, PacketSettings { size: 600 }))
  expect replica.receive(smaller[3]) fails :malformed
  stray = full_state(History.new(MatchId(9), 5000, filled(10_000, 9), packets: PacketSettings {}))
  expect replica.receive(stray[3]) fails :wrong_match(MatchId { number: 9 })

  expect deliver(edit replica, packets[7..10]) == []
  expect replica.receive(packets[10]) == 1 and replica.world() == filled(10_000, 1)
}

test "another match's packet is refused as that, whatever its tick or its world" {
  var history = server(100), replica = client(100)
  _ = join(edit history, edit replica)
  world = filled(each(1, 100, 100_000), 9)
  stray = full_state(History.new(MatchId(9), each(0, 1, 2), world, packets: PacketSettings {}))
  expect replica.receive(stray[0]) fails :wrong_match(MatchId { number: 9 })
}

test "a packet for a world of another size doesn't disturb the update that's being gathered" {
  packets = full_state(server(10_000))
  var replica = client(10_000)
  expect deliver(edit replica, packets[..9]) == []
  expect replica.receive(full_state(server(each(9_999, 100_000)))[9]) fails :malformed
  expect replica.receive(packets[9]) == 1 and replica.world() == filled(10_000, 1)
}
