// When the kept full state is replaced, and how long that waits for players who are partway.
import snapshots { History, PacketSettings, Player }
import ../core/packet_helpers {
  Joiner, advance, advance_to, begin, bytes_of, filled, from_to, is_full_state, numbers_of,
  our_match, server, world_at,
}

test "a full state is replaced when it's half the depth old, counting recorded ticks" {
  (depth, life) = each((2, 1), (3, 1), (4, 2), (7, 3), (32, 16))
  var history = server(100_000, depth: depth), player = Player.new()
  for age in 0..=2 * life {
    if age > 0 { advance(edit history, step: 5) }
    packets = history.packets_for(edit player, 119)
    expect packets.tick == 1 + 5 * (age - age % life) and packets.size == packets.count()
  }
}

test "while a player is partway, a full state is only replaced when its tick leaves the ring" {
  depth = each(2, 3, 4, 7, 32)
  var history = server(100_000, depth: depth), player = Player.new()
  for age in 0..=2 * depth {
    if age > 0 { advance(edit history, step: 5) }
    packets = history.packets_for(edit player, 1)
    expect packets.tick == 1 + 5 * (age - age % depth) and numbers_of(packets) == [age % depth]
  }
}

test "a full state that nobody asked for while it fell off the ring is replaced" {
  var history = server(100, depth: 4), player = Player.new()
  _ = history.packets_for(edit player, 1)
  advance_to(edit history, 9)
  packets = history.packets_for(edit player, 1)
  expect packets.tick == 9 and numbers_of(packets) == [0]
}

test "a slow player finishes the full state that they began, and goes on to differences" {
  var history = server(100_000), slow = begin(edit history, 5)
  expect is_full_state(slow.play_to(edit history, 17), 1, from_to(80, 84))
  _ = slow.play_to(edit history, 19)
  expect slow.replica.tick() is none
  _ = slow.play_to(edit history, 20)
  expect slow.has_all_ones_at(1) and slow.player.acknowledge(1) == :advanced
  expect slow.play_to(edit history, 21).baseline == 1
  expect slow.replica.world() == world_at(100_000, 21)

  // They were never given the last spares, but they've stopped asking for them.
  _ = slow.play_to(edit history, 25)
  var newcomer = Joiner { budget: 5 }
  expect is_full_state(newcomer.ask(edit history), 25, from_to(0, 4))
}

test "a player who's served on every other tick finishes their full state" {
  var history = server(100_000), lone = Joiner { budget: 10 }
  for tick in 1..=15 by 2 { _ = lone.ask_at(edit history, tick) }
  expect is_full_state(lone.ask_at(edit history, 17), 1, from_to(80, 89))
  expect lone.replica.tick() is none
  _ = lone.ask_at(edit history, 19)
  expect lone.has_all_ones_at(1) and lone.player.acknowledge(1) == :advanced
  expect lone.ask_at(edit history, 21).baseline == 1
  expect lone.replica.world() == world_at(100_000, 21)
}

test "a player who's served on every fourth tick finishes their full state" {
  var history = server(100_000), lone = Joiner { budget: 20 }
  for tick in 1..=17 by 4 {
    expect lone.replica.tick() is none
    _ = lone.ask_at(edit history, tick)
  }

  expect lone.has_all_ones_at(1)
}

test "a player who's served on every fifth tick isn't waited for" {
  var history = server(100_000), lone = Joiner { budget: 20 }
  for tick in 1..=16 by 5 { _ = lone.ask_at(edit history, tick) }
  expect is_full_state(lone.ask_at(edit history, 21), 21, from_to(0, 19))
}

test "each full state waits for a player's first round, spares included, but not their second" {
  var history = server(100_000), slow = begin(edit history, 5)
  expect is_full_state(slow.play_to(edit history, 24), 1, from_to(115, 118) + [0])
  expect is_full_state(slow.play_to(edit history, 27), 1, from_to(11, 15))
  expect is_full_state(slow.play_to(edit history, 28), 28, from_to(0, 4))
  expect is_full_state(slow.play_to(edit history, 44), 28, from_to(80, 84))
}

test "a newcomer shares a full state that's waiting, which counts as sent at its own tick" {
  var history = server(100_000), slow = begin(edit history, 5), fast = Joiner { budget: 200 }
  _ = slow.play_to(edit history, 17)
  advance(edit history)

  early = if each(true, false) { some(slow.ask(edit history)) } else { none }
  all = fast.ask(edit history)
  few = early else { slow.ask(edit history) }
  expect is_full_state(all, 1, from_to(0, 118)) and is_full_state(few, 1, from_to(85, 89))
  expect bytes_of(history, all)[85..90] == bytes_of(history, few)
  expect fast.player.acknowledge(18) == :never_sent and fast.player.acknowledge(1) == :advanced
  expect fast.play_to(edit history, 19).baseline == 1
  expect fast.replica.world() == world_at(100_000, 19)
}

test "a player who stops asking is only waited for on the next four ticks" {
  var history = server(100_000), slow = begin(edit history, 5), newcomer = Joiner { budget: 5 }
  _ = slow.play_to(edit history, 17)
  (first_tick, given) = each((18, 1), (21, 1), (22, 22))
  advance_to(edit history, first_tick)
  expect is_full_state(newcomer.ask(edit history), given, from_to(0, 4))
}

test "a player who's going round again isn't waited for" {
  var history = server(100_000), lone = begin(edit history, 25)
  expect is_full_state(lone.play_to(edit history, 17), 17, from_to(0, 24))
  _ = lone.play_to(edit history, 20)
  expect lone.replica.tick() == 17 and lone.replica.world() == world_at(100_000, 17)
}

test "a player whose request ended on the very last packet isn't waited for" {
  var history = server(100_000), lone = begin(edit history, 7)
  expect is_full_state(lone.play_to(edit history, 17), 1, from_to(112, 118))
  expect lone.play_to(edit history, 20).tick == 1
  expect is_full_state(lone.play_to(edit history, 21), 21, from_to(0, 6))
}

test "a request that left its player partway counts, though a later one gave them the rest" {
  var history = server(100_000), slow = begin(edit history, 5)
  _ = slow.play_to(edit history, 17)
  expect history.packets_for(edit slow.player, 200).size == 119
  expect slow.play_to(edit history, 21).tick == 1
  expect slow.play_to(edit history, 22).tick == 22
}

test "a player who was partway through one full state doesn't make the next one wait" {
  var history = server(100_000, depth: 4)
  var slow = begin(edit history, 5), fast = Joiner { budget: 200 }
  _ = slow.play_to(edit history, 4)
  expect fast.ask_at(edit history, 5).tick == 5
  expect fast.ask_at(edit history, 7).tick == 7
}

test "a later player shares the full state, and finishes it after it's half the depth old" {
  var history = server(100_000), first = Joiner { budget: 25 }, second = Joiner { budget: 25 }
  opening = first.ask(edit history)
  opening_bytes = bytes_of(history, opening)
  _ = first.play_to(edit history, 4)
  expect first.player.acknowledge(1) == :advanced
  _ = first.play_to(edit history, 16)

  late = second.ask(edit history)
  expect is_full_state(late, 1, from_to(0, 24)) and bytes_of(history, late) == opening_bytes
  expect second.player.acknowledge(16) == :never_sent

  for tick in 17..=19 {
    expect second.replica.tick() is none and first.play_to(edit history, tick).baseline == 1
    start = 25 * (tick - 16)
    expect is_full_state(second.ask(edit history), 1, from_to(start, start + 24))
  }

  expect second.has_all_ones_at(1)
}

test "a full state's wait goes by recorded ticks, and not by their numbers" {
  var history = History.new(our_match, 10, filled(100_000, 1), packets: PacketSettings {})
  var slow = begin(edit history, 5)
  for tick in 20..=200 by 10 {
    expect slow.replica.tick() is none
    history.record(tick, world_at(100_000, tick))
    packets = slow.ask(edit history)
    if tick == 170 { expect is_full_state(packets, 10, from_to(80, 84)) }
  }

  expect slow.has_all_ones_at(10)
}

test "a newcomer on every tick can't stop a player from catching up" {
  var history = server(100_000), joiner = Joiner { budget: each(5, 200) }
  first_tick = each(1, 13, 14, 32, 33, 50)
  while joiner.replica.tick() != history.tick() - 1 {
    // At worst they lose all but the end of one full state, and then need the next.
    expect history.tick() - first_tick <= 2 * 99.ceil_div(joiner.budget) + 1
    var newcomer = Player.new()
    _ = history.packets_for(edit newcomer, 1)
    if history.tick() >= first_tick { _ = joiner.ask(edit history) }
    if joiner.replica.tick() is some(tick) { _ = joiner.player.acknowledge(tick) }
    advance(edit history)
  }

  expect joiner.ask(edit history).baseline == history.tick() - 1
  expect joiner.replica.world() == world_at(100_000, history.tick())
}
