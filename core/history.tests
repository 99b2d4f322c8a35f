import crc
import sim
import tasks

const our_match = MatchId(0x0807_0605_0403_0201)

fn confirmed_now(edit history: History) -> Player {
  var player = Player.new()
  tick = history.update_for(edit player).tick
  expect player.acknowledge(tick) == :advanced
  player
}

test "a new player gets a full state, and then differences from what they confirm" {
  var history = History.new(our_match, 5, [1, 2, 3]), player = Player.new()
  expect history.update_for(edit player).baseline is none

  // Being sent a tick isn't confirming it.
  history.record(6, [1, 9, 3])
  expect history.update_for(edit player).baseline is none

  _ = player.acknowledge(5)
  history.record(8, [1, 9, 4])
  update = history.update_for(edit player)
  expect update.tick == 8 and update.baseline == 5
  bytes = history.bytes_of(update)
  expect bytes[..16] == [8, 0, 0, 0, 0, 0, 0, 0, 5, 0, 0, 0, 0, 0, 0, 0]
  expect bytes[16..24] == [1, 2, 3, 4, 5, 6, 7, 8]
  expect bytes[28..] == [0, 1, 0, 0, 0, 0b110, 0, 9, 4]
  expect bytes.le32(24) == crc.crc32c(0, concat([bytes[..8], [1, 9, 4], bytes[8..24], bytes[28..]]))
}

test "a player gets a full state as soon as their tick falls off the ring" {
  var history = History.new(our_match, 0, [0], depth: 3)
  var player = confirmed_now(edit history)
  for tick in 1..6 {
    history.record(tick, [u8(tick)])
    expect history.update_for(edit player).baseline == if tick < 3 { 0 } else { none }
  }
}

test "players with the same starting point share one buffer" {
  var history = History.new(our_match, 0, [1, 1], depth: 3), players = List<Player>()
  for tick in 1..5 {
    for _ in 0..50 {
      players.push(confirmed_now(edit history))
      players.push(Player.new())
    }

    history.record(tick, [u8(tick), 1])
  }

  var distinct = List<Update>()
  for edit player in players { distinct.push_unique(history.update_for(edit player)) }

  // Those who confirmed ticks 0 and 1 have fallen off, and share the new players' full state.
  expect distinct.size == 3
  expect history.output_size == distinct.sum(update => history.bytes_of(update).size)
}

test "there's room for the largest update from every starting point at once" {
  world_size = 2 * pages.page_size
  var history = History.new(our_match, 1, List.filled(world_size, u8(1)), depth: 4)
  var players = [Player.new(), confirmed_now(edit history)].list()
  for tick in 2..10 {
    history.record(tick, List.filled(world_size, u8(tick)))
    players.push(confirmed_now(edit history))
    for edit player in players {
      update = history.update_for(edit player)
      expect history.bytes_of(update).size
        == 28 + if update.baseline == tick { 0 } else { 2 * (5 + 32 * 18) }
    }
  }
}

test "an update from before the last record is never given another's bytes" {
  sim.allow_panics(1)
  var history = History.new(our_match, 0, [1]), player = Player.new()
  stale = history.update_for(edit player)
  history.record(1, [2])
  fresh = history.update_for(edit player)

  expect tasks.isolated(() => history.bytes_of(fresh).le_i64(0)) == 1
  expect tasks.isolated(() => history.bytes_of(stale).le_i64(0)) fails tasks.StopReport { .. }
}
