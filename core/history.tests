import crc
import sim
import tasks
import ./packet_helpers { advance, server }

const our_match = MatchId(0x0807_0605_0403_0201)

fn confirmed_now(edit history: History) -> Player {
  var player = Player.new()
  tick = history.update_for(edit player).tick
  expect player.acknowledge(tick) == :advanced
  player
}

test "a new player gets a full state, and then differences from what they confirm" {
  var history = History.new(our_match, 5, [1, 2, 3]), player = Player.new()
  expect history.update_for(edit player).baseline is none

  // Being sent a tick isn't confirming it.
  history.record(6, [1, 9, 3])
  expect history.update_for(edit player).baseline is none

  _ = player.acknowledge(5)
  history.record(8, [1, 9, 4])
  update = history.update_for(edit player)
  expect update.tick == 8 and update.baseline == 5
  bytes = history.bytes_of(update)
  expect bytes[..16] == [8, 0, 0, 0, 0, 0, 0, 0, 5, 0, 0, 0, 0, 0, 0, 0]
  expect bytes[16..24] == [1, 2, 3, 4, 5, 6, 7, 8]
  expect bytes[28..] == [0, 1, 0, 0, 0, 0b110, 0, 9, 4]
  expect bytes.le32(24) == crc.crc32c(0, concat([bytes[..8], [1, 9, 4], bytes[8..24], bytes[28..]]))
}

test "a player gets a full state as soon as their tick falls off the ring" {
  var history = History.new(our_match, 0, [0], depth: 3)
  var player = confirmed_now(edit history)
  for tick in 1..6 {
    history.record(tick, [u8(tick)])
    expect history.update_for(edit player).baseline == if tick < 3 { 0 } else { none }
  }
}

test "players with the same starting point share one buffer" {
  var history = History.new(our_match, 0, [1, 1], depth: 3), players = List<Player>()
  for tick in 1..5 {
    for _ in 0..50 {
      players.push(confirmed_now(edit history))
      players.push(Player.new())
    }

    history.record(tick, [u8(tick), 1])
  }

  var distinct = List<Update>()
  for edit player in players { distinct.push_unique(history.update_for(edit player)) }

  // Those who confirmed ticks 0 and 1 have fallen off, and share the new players' full state.
  expect distinct.size == 3
  expect history.output_size == distinct.sum(update => history.bytes_of(update).size)
}

test "there's room for the largest update from every starting point at once" {
  world_size = 2 * pages.page_size
  var history = History.new(our_match, 1, List.filled(world_size, u8(1)), depth: 4)
  var players = [Player.new(), confirmed_now(edit history)].list()
  for tick in 2..10 {
    history.record(tick, List.filled(world_size, u8(tick)))
    players.push(confirmed_now(edit history))
    for edit player in players {
      update = history.update_for(edit player)
      expect history.bytes_of(update).size
        == 28 + if update.baseline == tick { 0 } else { 2 * (5 + 32 * 18) }
    }
  }
}

test "an update from before the last record is never given another's bytes" {
  sim.allow_panics(1)
  var history = History.new(our_match, 0, [1]), player = Player.new()
  stale = history.update_for(edit player)
  history.record(1, [2])
  fresh = history.update_for(edit player)

  expect tasks.isolated(() => history.bytes_of(fresh).le_i64(0)) == 1
  expect tasks.isolated(() => history.bytes_of(stale).le_i64(0)) fails tasks.StopReport { .. }
}

test "the data packets carry the bytes of the whole update" {
  var history = server(10_000), player = Player.new(), carried = List<u8>()
  packets = history.packets_for(edit player, 12)
  for index in 0..10 {
    carried.extend(history.packet_of(packets, index)[layout.overhead..])
  }

  update = history.update_for(edit player)
  expect carried == history.bytes_of(update)
}

test "a full state stays in the same buffers across ticks, beside each tick's differences" {
  var history = server(100_000), first = Player.new(), second = Player.new()
  var playing = confirmed_now(edit history)
  opening = history.packets_for(edit first, 25)
  kept = copy history.packet_of(opening, 24)
  for _ in 2..=16 {
    advance(edit history)
    expect history.packets_for(edit playing, 25).baseline == 1
  }

  late = history.packets_for(edit second, 25)
  expect late.parcel == opening.parcel and history.packet_of(late, 24) == kept
}

test "there's room for the packets of the largest update from every starting point at once" {
  world_size = 2 * pages.page_size
  settings = PacketSettings { size: 256, spare_percent: 100 }
  var history = History.new(our_match, 1, List.filled(world_size, u8(1)), 4, settings)
  var players = [Player.new(), confirmed_now(edit history)].list()
  for tick in 2..10 {
    history.record(tick, List.filled(world_size, u8(tick)))
    players.push(confirmed_now(edit history))
    var all = List<Packets>()
    for edit player in players { all.push(history.packets_for(edit player, 99)) }
    for packets in all {
      expect packets.size == if packets.baseline == tick { 2 } else { 12 }
      for index in 0..packets.size {
        expect packet.parse(history.packet_of(packets, index), settings)
          == (packets.parcel.label, packets.number_at(index))
      }
    }
  }
}

test "packets are only good in their own match, and until the next record" {
  sim.allow_panics(2)
  var history = server(100), player = Player.new()
  other = History.new(MatchId(9), 1, List.filled(100, u8(1)), packets: PacketSettings {})
  stale = history.packets_for(edit player, 1)
  expect tasks.isolated(() => other.packet_of(stale, 0).size) fails tasks.StopReport { .. }

  // That goes for a full state's too, though it's still kept.
  advance(edit history)
  expect tasks.isolated(() => history.packet_of(stale, 0).size) fails tasks.StopReport { .. }
}

test "a server without packet settings sets nothing aside for them" {
  history = History.new(our_match, 1, [1])
  expect history.outbox is none and history.packet_settings() is none
}
