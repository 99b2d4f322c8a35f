// Updates that are sent as packets, to players who lose some of them.
import snapshots { History, MatchId, PacketSettings, Packets, Player, Replica }
import ../core/packet_helpers {
  Joiner, advance, advance_to, begin, bytes_of, client, deliver, filled, from_to, full_state,
  is_full_state, join, numbers_of, our_match, request, server, world_at,
}

test "any 10 of a full state's 12 packets are enough, forward or backward" {
  packets = full_state(server(10_000))
  expect packets.size == 12 and packets.all(bytes => bytes.size <= 1200)
  for second in 0..12 {
    for first in 0..second {
      var kept = packets[..first] + packets[first + 1..second] + packets[second + 1..]
      for _ in 0..2 {
        var replica = client(10_000)
        expect deliver(edit replica, kept[..9]) == []
        expect replica.receive(kept[9]) == 1 and replica.world() == filled(10_000, 1)
        expect deliver(edit replica, [packets[first], packets[second]]) == []
        kept.reverse()
      }
    }
  }
}

test "no nine of them are, though each comes twice" {
  packets = full_state(server(10_000))
  for kept in 0..1 << 12 {
    if kept.count_ones() != 9 { continue }
    var replica = client(10_000)
    for number in 0..24 {
      if ((kept >> (number % 12)) & 1) == 1 { expect replica.receive(packets[number % 12]) is none }
    }

    expect replica.tick() is none and replica.world() == filled(10_000, 0)
  }
}

test "there are 10 packets with no spares and 20 with 100%, and the last 10 are enough" {
  (spare_percent, count) = each((0, 10), (100, 20))
  settings = PacketSettings { spare_percent }
  packets = full_state(server(10_000, settings))
  var replica = client(10_000, settings)
  expect packets.size == count and deliver(edit replica, packets.last_items(10)) == [1]
  expect replica.world() == filled(10_000, 1)
}

test "two groups with 10 spares each survive the loss of any 20 packets in a row" {
  packets = full_state(server(100_000))
  expect packets.size == 99 + 20
  for start in 0..=99 {
    var replica = client(100_000)
    expect deliver(edit replica, packets[..start] + packets[start + 20..]) == [1]
    expect replica.world() == filled(100_000, 1)
  }
}

test "they don't survive the loss of 11 from one group, until one of those arrives late" {
  packets = full_state(server(100_000))
  var replica = client(100_000)
  for number, bytes in packets {
    if number > 20 or number % 2 == 1 { expect replica.receive(bytes) is none }
  }

  expect replica.receive(packets[2 * each(0..=10)]) == 1 and replica.world() == filled(100_000, 1)
}

test "damaged and stray packets are refused, and merely count as lost" {
  packets = full_state(server(10_000))
  var replica = client(10_000)
  expect deliver(edit replica, packets[..3]) == []

  var damaged = copy packets[3]
  for bit in 0..8 * damaged.size {
    damaged[bit / 8] ^= u8(1) << (bit % 8)
    expect replica.receive(damaged) fails :malformed
    damaged[bit / 8] ^= u8(1) << (bit % 8)
  }

  for size in 0..packets[3].size { expect replica.receive(packets[3][..size]) fails :malformed }
  expect deliver(edit replica, packets[4..7]) == []

  smaller = full_state(server(10_000, PacketSettings { size: 600 }))
  expect replica.receive(smaller[3]) fails :malformed
  stray = full_state(History.new(MatchId(9), 5000, filled(10_000, 9), packets: PacketSettings {}))
  expect replica.receive(stray[3]) fails :wrong_match(MatchId { number: 9 })

  expect deliver(edit replica, packets[7..10]) == []
  expect replica.receive(packets[10]) == 1 and replica.world() == filled(10_000, 1)
}

test "small differences are a packet and a spare, which players share whatever their budget" {
  var history = server(10_000), replica = client(10_000), other_replica = client(10_000)
  var player = join(edit history, edit replica), other = join(edit history, edit other_replica)
  advance(edit history)

  packets = history.packets_for(edit player, 1000)
  expect packets.size == 2 and history.packets_for(edit other, 1) == packets
  bytes = history.packet_of(packets, each(0, 1))
  expect bytes.size <= 84 and replica.receive(bytes) == 2 and replica.world() == world_at(10_000, 2)
}

test "only the three newest differences are gathered" {
  var history = server(10_000), replica = client(10_000)
  var player = join(edit history, edit replica), sent = Map<Int, List<List<u8>>>()
  for tick in 2..=5 {
    history.record(tick, filled(10_000, tick))
    sent[tick] = request(edit history, edit player)
    expect sent[tick].size == 12 and deliver(edit replica, sent[tick][..9]) == []
  }

  expect replica.receive(sent[2][9]) is none
  expect replica.receive(sent[4][9]) == 4 and replica.world() == filled(10_000, 4)
  expect replica.receive(sent[3][9]) is none
  expect replica.receive(sent[5][11]) == 5 and replica.world() == filled(10_000, 5)
}

test "a budget of 25 brings a large full state in four ticks" {
  var history = server(100_000), replica = client(100_000), player = Player.new()
  for tick in 1..=4 {
    applied = deliver(edit replica, request(edit history, edit player, 25))
    expect applied.size == Int(tick == 4)
    if tick < 4 { advance(edit history) }
  }

  expect replica.tick() == 1 and replica.world() == filled(100_000, 1)
  acknowledges = each(true, false)
  if acknowledges { expect player.acknowledge(1) == :advanced }
  advance(edit history)
  packets = history.packets_for(edit player, 25)
  if acknowledges {
    expect packets.baseline == 1 and deliver(edit replica, bytes_of(history, packets)) == [5]
    expect replica.world() == world_at(100_000, 5)
  } else {
    expect packets.tick == 1 and packets.baseline is none
    expect numbers_of(packets) == from_to(100, 118) + from_to(0, 5)
  }
}

test "a slow player finishes the full state that they began, and goes on to differences" {
  var history = server(100_000), slow = begin(edit history, 5)
  expect is_full_state(slow.play_to(edit history, 17), 1, from_to(80, 84))
  _ = slow.play_to(edit history, 19)
  expect slow.replica.tick() is none
  _ = slow.play_to(edit history, 20)
  expect slow.has_all_ones_at(1) and slow.player.acknowledge(1) == :advanced
  expect slow.play_to(edit history, 21).baseline == 1
  expect slow.replica.world() == world_at(100_000, 21)

  // They were never given the last spares, but they've stopped asking for them.
  _ = slow.play_to(edit history, 25)
  var newcomer = Joiner { budget: 5 }
  expect is_full_state(newcomer.ask(edit history), 25, from_to(0, 4))
}

test "a player who's served on every other tick finishes their full state" {
  var history = server(100_000), lone = Joiner { budget: 10 }
  for tick in 1..=15 by 2 { _ = lone.ask_at(edit history, tick) }
  expect is_full_state(lone.ask_at(edit history, 17), 1, from_to(80, 89))
  expect lone.replica.tick() is none
  _ = lone.ask_at(edit history, 19)
  expect lone.has_all_ones_at(1) and lone.player.acknowledge(1) == :advanced
  expect lone.ask_at(edit history, 21).baseline == 1
  expect lone.replica.world() == world_at(100_000, 21)
}

test "so does one who's served on every fourth" {
  var history = server(100_000), lone = Joiner { budget: 20 }
  for tick in 1..=17 by 4 {
    expect lone.replica.tick() is none
    _ = lone.ask_at(edit history, tick)
  }

  expect lone.has_all_ones_at(1)
}

test "one who's served on every fifth isn't waited for" {
  var history = server(100_000), lone = Joiner { budget: 20 }
  for tick in 1..=16 by 5 { _ = lone.ask_at(edit history, tick) }
  expect is_full_state(lone.ask_at(edit history, 21), 21, from_to(0, 19))
}

test "the wait covers the spares but not a second round, and begins afresh for the next" {
  var history = server(100_000), slow = begin(edit history, 5)
  expect is_full_state(slow.play_to(edit history, 24), 1, from_to(115, 118) + [0])
  expect is_full_state(slow.play_to(edit history, 27), 1, from_to(11, 15))
  expect is_full_state(slow.play_to(edit history, 28), 28, from_to(0, 4))
  expect is_full_state(slow.play_to(edit history, 44), 28, from_to(80, 84))
}

test "a newcomer shares a full state that's waiting, which counts as sent at its own tick" {
  var history = server(100_000), slow = begin(edit history, 5), fast = Joiner { budget: 200 }
  _ = slow.play_to(edit history, 17)
  advance(edit history)

  early = if each(true, false) { some(slow.ask(edit history)) } else { none }
  all = fast.ask(edit history)
  few = early else { slow.ask(edit history) }
  expect is_full_state(all, 1, from_to(0, 118)) and is_full_state(few, 1, from_to(85, 89))
  expect bytes_of(history, all)[85..90] == bytes_of(history, few)
  expect fast.player.acknowledge(18) == :never_sent and fast.player.acknowledge(1) == :advanced
  expect fast.play_to(edit history, 19).baseline == 1
  expect fast.replica.world() == world_at(100_000, 19)
}

test "a player who stops asking is only waited for on the next four ticks" {
  var history = server(100_000), slow = begin(edit history, 5), newcomer = Joiner { budget: 5 }
  _ = slow.play_to(edit history, 17)
  (first_tick, given) = each((18, 1), (21, 1), (22, 22))
  advance_to(edit history, first_tick)
  expect is_full_state(newcomer.ask(edit history), given, from_to(0, 4))
}

test "a player who's going round again isn't waited for" {
  var history = server(100_000), lone = begin(edit history, 25)
  expect is_full_state(lone.play_to(edit history, 17), 17, from_to(0, 24))
  _ = lone.play_to(edit history, 20)
  expect lone.replica.tick() == 17 and lone.replica.world() == world_at(100_000, 17)
}

test "nor is one whose request ended on the very last packet" {
  var history = server(100_000), lone = begin(edit history, 7)
  expect is_full_state(lone.play_to(edit history, 17), 1, from_to(112, 118))
  expect lone.play_to(edit history, 20).tick == 1
  expect is_full_state(lone.play_to(edit history, 21), 21, from_to(0, 6))
}

test "a request that left its player partway counts, though a later one gave them the rest" {
  var history = server(100_000), slow = begin(edit history, 5)
  _ = slow.play_to(edit history, 17)
  expect history.packets_for(edit slow.player, 200).size == 119
  expect slow.play_to(edit history, 21).tick == 1
  expect slow.play_to(edit history, 22).tick == 22
}

test "a player who was partway through one full state doesn't make the next one wait" {
  var history = server(100_000, depth: 4)
  var slow = begin(edit history, 5), fast = Joiner { budget: 200 }
  _ = slow.play_to(edit history, 4)
  expect fast.ask_at(edit history, 5).tick == 5
  expect fast.ask_at(edit history, 7).tick == 7
}

test "a later player shares the full state, and finishes it after it's half the depth old" {
  var history = server(100_000), first = Joiner { budget: 25 }, second = Joiner { budget: 25 }
  opening = first.ask(edit history)
  opening_bytes = bytes_of(history, opening)
  _ = first.play_to(edit history, 4)
  expect first.player.acknowledge(1) == :advanced
  _ = first.play_to(edit history, 16)

  late = second.ask(edit history)
  expect is_full_state(late, 1, from_to(0, 24)) and bytes_of(history, late) == opening_bytes
  expect second.player.acknowledge(16) == :never_sent

  for tick in 17..=19 {
    expect second.replica.tick() is none and first.play_to(edit history, tick).baseline == 1
    start = 25 * (tick - 16)
    expect is_full_state(second.ask(edit history), 1, from_to(start, start + 24))
  }

  expect second.has_all_ones_at(1)
}

test "the wait goes by recorded ticks, and not by their numbers" {
  var history = History.new(our_match, 10, filled(100_000, 1), packets: PacketSettings {})
  var slow = begin(edit history, 5)
  for tick in 20..=200 by 10 {
    expect slow.replica.tick() is none
    history.record(tick, world_at(100_000, tick))
    packets = slow.ask(edit history)
    if tick == 170 { expect is_full_state(packets, 10, from_to(80, 84)) }
  }

  expect slow.has_all_ones_at(10)
}

test "a newcomer on every tick can't stop a player from catching up" {
  var history = server(100_000), joiner = Joiner { budget: each(5, 200) }
  first_tick = each(1, 13, 14, 32, 33, 50)
  while joiner.replica.tick() != history.tick() - 1 {
    // At worst they lose all but the end of one full state, and then need the next.
    expect history.tick() - first_tick <= 2 * 99.ceil_div(joiner.budget) + 1
    var newcomer = Player.new()
    _ = history.packets_for(edit newcomer, 1)
    if history.tick() >= first_tick { _ = joiner.ask(edit history) }
    if joiner.replica.tick() is some(tick) { _ = joiner.player.acknowledge(tick) }
    advance(edit history)
  }

  expect joiner.ask(edit history).baseline == history.tick() - 1
  expect joiner.replica.world() == world_at(100_000, history.tick())
}

// A player who confirms tick 1 at once, and is served on every tick up to 32. Another asks just
// once, at `other_tick`.
fn fall_behind(edit history: History, other_tick: Int?) -> Joiner {
  var first = begin(edit history, 200)
  expect first.player.acknowledge(1) == :advanced
  for tick in 2..=32 {
    expect first.ask_at(edit history, tick).baseline == 1
    if other_tick == tick { _ = begin(edit history, 200) }
  }

  first
}

test "a stranded player starts on a full state that's new, whoever asked for it" {
  var history = server(100_000), first = fall_behind(edit history, none)
  advance(edit history)
  if each(false, true) { _ = begin(edit history, 5) }
  expect is_full_state(first.ask(edit history), 33, from_to(0, 118))
}

test "they sit an older one out, which counts nothing as sent and leaves nobody partway" {
  var history = server(100_000), first = fall_behind(edit history, 20)
  for tick in 33..=35 {
    expect first.ask_at(edit history, tick).size == 0 and first.ask(edit history).size == 0
    expect first.player.acknowledge(33) == :never_sent
  }

  expect is_full_state(first.ask_at(edit history, 36), 36, from_to(0, 118))
}

test "they start on the next that they find, whatever its age" {
  var history = server(100_000), first = fall_behind(edit history, 20)
  var other = Joiner { budget: 200 }
  expect first.ask_at(edit history, 33).size == 0 and other.ask_at(edit history, 36).tick == 36
  first.budget = 25
  expect is_full_state(first.ask_at(edit history, 45), 36, from_to(0, 24))
  expect is_full_state(first.ask_at(edit history, 46), 36, from_to(25, 49))
}

test "a player who confirmed a later tick isn't stranded" {
  var history = server(100_000), first = begin(edit history, 200)
  expect first.player.acknowledge(1) == :advanced
  _ = first.play_to(edit history, 2)
  expect first.player.acknowledge(2) == :advanced
  _ = first.play_to(edit history, 20)
  _ = begin(edit history, 200)
  expect first.play_to(edit history, 33).baseline == 2
  expect is_full_state(first.play_to(edit history, 34), 20, from_to(0, 118))
}

test "nor is one who does so while they sit out, though the ring has lost it" {
  var history = server(100_000), first = fall_behind(edit history, 20)
  expect first.play_to(edit history, 34).size == 0 and first.player.acknowledge(2) == :advanced
  expect is_full_state(first.play_to(edit history, 35), 20, from_to(0, 118))
}

test "confirming a tick that's in the ring brings a stranded player differences at once" {
  var history = server(100_000), first = fall_behind(edit history, 20)
  expect first.ask_at(edit history, 33).size == 0 and first.player.acknowledge(30) == :advanced
  expect first.ask_at(edit history, 34).baseline == 30
  expect first.replica.world() == world_at(100_000, 34)
}

test "a whole update is never withheld, and doesn't end their sitting out" {
  var history = server(100_000), first = fall_behind(edit history, 20)
  advance(edit history)
  if each(false, true) { expect first.ask(edit history).size == 0 }
  update = history.update_for(edit first.player)
  expect update.baseline is none and first.replica.apply(history.bytes_of(update)) == 33
  expect first.ask(edit history).size == 0
}

test "a player isn't stranded if their full state or their differences only came whole" {
  var history = server(100_000), player = Player.new()
  joins_whole = each(true, false)
  for tick in 1..=32 {
    if joins_whole == (tick == 1) {
      _ = history.update_for(edit player)
    } else {
      _ = history.packets_for(edit player, 200)
    }

    _ = player.acknowledge(1)
    if tick == 20 { _ = begin(edit history, 200) }
    advance(edit history)
  }

  expect is_full_state(history.packets_for(edit player, 200), 20, from_to(0, 118))
}

// Players who've confirmed ticks 1 to 4, and their packets for tick 5. Only the last of those
// differences starts from a tick that the Replica lacks.
fn from_four_baselines(edit replica: Replica) -> List<List<List<u8>>> {
  var history = server(10_000), players = List<Player>()
  for tick in 1..=4 {
    var player = Player.new()
    update = history.update_for(edit player)
    if tick < 4 { expect replica.apply(history.bytes_of(update)) == tick }
    expect player.acknowledge(tick) == :advanced
    players.push(player)
    history.record(tick + 1, filled(10_000, tick + 1))
  }

  var sent = List<List<List<u8>>>()
  for edit player in players { sent.push(request(edit history, edit player)) }
  sent
}

test "of one tick's differences, those with the earliest baseline are dropped or never begun" {
  var replica = client(10_000)
  sent = from_four_baselines(edit replica)
  for at in each([0, 1, 2, 3], [3, 2, 1, 0]) { expect deliver(edit replica, sent[at][..9]) == [] }
  expect deliver(edit replica, sent[0]) == []
  expect replica.receive(sent[1][9]) == 5 and replica.world() == filled(10_000, 5)
}

test "an update that's refused is forgotten, and can be gathered again" {
  var replica = client(10_000)
  refused = from_four_baselines(edit replica)[3]
  for _ in 0..2 {
    expect deliver(edit replica, refused[..9]) == []
    expect replica.receive(refused[9]) fails :missing_baseline(4)
    expect replica.tick() == 3 and replica.world() == filled(10_000, 3)
  }
}

test "another match's packet is refused as that, whatever its tick or its world" {
  var history = server(100), replica = client(100)
  _ = join(edit history, edit replica)
  world = filled(each(1, 100, 100_000), 9)
  stray = full_state(History.new(MatchId(9), each(0, 1, 2), world, packets: PacketSettings {}))
  expect replica.receive(stray[0]) fails :wrong_match(MatchId { number: 9 })
}

test "a packet for a world of another size doesn't disturb the update that's being gathered" {
  packets = full_state(server(10_000))
  var replica = client(10_000)
  expect deliver(edit replica, packets[..9]) == []
  expect replica.receive(full_state(server(each(9_999, 100_000)))[9]) fails :malformed
  expect replica.receive(packets[9]) == 1 and replica.world() == filled(10_000, 1)
}

test "the smallest and the largest packets carry any world, even an empty one" {
  size = each(0, 1, 70_000)
  settings = PacketSettings { size: each(256, 65_507), spare_percent: 100 }
  packets = full_state(server(size, settings))
  expect packets.all(bytes => bytes.size <= settings.size)

  var replica = client(size, settings)
  expect deliver(edit replica, packets.reversed()) == [1] and replica.world() == filled(size, 1)
}
