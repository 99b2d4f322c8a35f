// A room that begins its next match in the last one's History.
import random
import sim
import snapshots { History, MatchId, PacketSettings, Player, Replica }
import tasks { StopReport }
import ../core/helpers { AnyDepth, churn }
import ../core/packet_helpers { Joiner, begin, filled, from_to, is_full_state, server }

// Plays a match that's drawn from a seed. Returns all that was sent, and each tick's stored bytes.
fn play(edit history: History, take world: List<u8>, seed: Int) -> (List<u8>, List<Int>) {
  var rng = random.new(seed), players = List.filled_by(3, _ => Player.new())
  var sent = List<u8>(), stored = List<Int>()
  for step in 0..=rng.below(history.depth() + 8) {
    if step > 0 {
      churn(edit world, edit rng)
      history.record(history.tick() + 1, world)
    }

    stored.push(history.stored_bytes())
    for edit player in players {
      if rng.chance(0.3) {
        update = history.update_for(edit player)
        sent.extend(history.bytes_of(update))
      } else if rng.chance(0.5) {
        packets = history.packets_for(edit player, rng.between(1, 4))
        for index in 0..packets.size { sent.extend(history.packet_of(packets, index)) }
      }

      if rng.chance(0.2) { _ = player.acknowledge(history.tick() - rng.below(4)) }
    }
  }

  (sent, stored)
}

type Extent = Int where 0 <= it <= 4

test "each match goes as it would in a new History" (extent: Extent, depth: AnyDepth, seed: u32) {
  set_time_limit(120s)
  size = [1700, 1, 512, 5000, 65_537][extent]
  var rng = random.new(seed)
  var reused = History.new(MatchId(0), 1, List.filled(size, u8(9)), depth.ticks, PacketSettings {})
  for number in 1..=3 {
    (match_id, tick, match_seed) = (MatchId(u64(number)), rng.below(10), rng.below(1 << 32))
    var world = rng.bytes(size)
    world[rng.below(size)..].fill(0)
    var fresh = History.new(match_id, tick, world, depth.ticks, PacketSettings {})
    reused.begin_match(match_id, tick, world)
    expect play(edit reused, world, match_seed) == play(edit fresh, world, match_seed)
  }
}

test "a player who was partway in the last match doesn't make the next one's full state wait" {
  var history = server(100_000), slow = begin(edit history, 5)
  _ = slow.play_to(edit history, 17)
  history.begin_match(MatchId(2), 0, filled(100_000, 1))
  expect history.ticks() == [0] and history.stored_bytes() == 100_352

  replica = Replica.new(MatchId(2), 100_000, packets: PacketSettings {})
  var next = Joiner { budget: 200, replica }
  for tick in 0..=15 {
    expect is_full_state(next.ask_at(edit history, tick), 0, from_to(0, 118))
  }

  expect is_full_state(next.ask_at(edit history, 16), 16, from_to(0, 118))
}

fn room() -> History {
  History.new(MatchId(1), 1, [1, 1], packets: PacketSettings {})
}

test "the last match's Updates, Packets and Players are no good in the next, on the same tick" {
  sim.allow_panics(3)
  var history = room(), player = Player.new()
  update = history.update_for(edit player)
  packets = history.packets_for(edit player, 1)
  expect player.acknowledge(1) == :advanced
  history.begin_match(MatchId(2), 1, [2, 2])

  expect tasks.isolated(() => history.bytes_of(update).size) fails StopReport { .. }
  expect tasks.isolated(() => history.packet_of(packets, 0).size) fails StopReport { .. }
  expect tasks.isolated(() => first_packet(history, player)) fails StopReport { .. }
}

// This takes copies, since an isolated call can't change what it captures.
fn first_packet(take history: History, take player: Player) -> List<u8> {
  packets = history.packets_for(edit player, 1)
  copy history.packet_of(packets, 0)
}

test "the next match's full state is its own, and the last match's Replica refuses it" {
  var history = room(), player = Player.new()
  _ = history.packets_for(edit player, 1)
  history.begin_match(MatchId(2), 1, [2, 2])

  var last = Replica.new(MatchId(1), 2, packets: PacketSettings {})
  var next = Replica.new(MatchId(2), 2, packets: PacketSettings {})
  bytes = first_packet(history, Player.new())
  expect last.receive(bytes) fails :wrong_match(MatchId { number: 2 })
  expect next.receive(bytes) == 1 and next.world() == [2, 2]
}

fn begin_second_match(match_id: MatchId, world_size: Size) {
  var history = room()
  history.begin_match(match_id, 1, List.filled(world_size, u8(2)))
}

test "the next match needs another id, and a world of the same size" {
  sim.allow_panics(1)
  (number, size) = each((1, 2), (2, 1), (2, 3))
  expect tasks.isolated(() => begin_second_match(MatchId(u64(number)), size)) fails StopReport {
    ..,
  }
}
