// Rooms take turns to play the same match again and again, each with one player. It panics if the
// process's peak memory grows too much after their first matches.
//
//   rooms quiet BYTES MIB     100 rooms whose worlds barely change, and a limit on the memory
//   rooms packets BYTES MIB   the same, with packet settings
//   rooms drawn SEED          rooms of all kinds

import random
import snapshots { Depth, History, MatchId, PacketSettings, Player }
import unix { Process }
import ./arguments { number_at }

const ticks_per_match = 100

// Each tick changes the world's first `changing` bytes. The player acknowledges `lag` ticks late,
// and asks for packets if they have a `budget`.
type Room {
  world_size: Size,
  settings: PacketSettings?,
  depth: Depth = 32,
  changing: Size = 1,
  lag: Size = 0,
  budget: Size? = none,
  history: History? = none,
}

fn draw_room(edit rng: random.Rng) -> Room {
  world_size = rng.between(1, 4096 << rng.below(9))
  has_packets = rng.chance(0.5)
  Room {
    world_size,
    settings: if has_packets {
      PacketSettings { spare_percent: rng.between(0, 100) }
    } else {
      none
    },
    depth: rng.between(2, 64),
    changing: world_size >> rng.below(20),
    lag: rng.below(40),
    budget: if has_packets { rng.between(1, 200) } else { none },
  }
}

fn Room.play(edit self, match_id: MatchId) {
  var world = List.filled(@world_size, u8(1)), player = Player.new()
  if edit @history is some(last) {
    last.begin_match(match_id, 1, world)
  } else {
    @history = History.new(match_id, 1, world, @depth, @settings)
  }

  edit history = @history else never
  for tick in 1..=ticks_per_match {
    world[..@changing].fill(u8(tick))
    if tick > 1 { history.record(tick, world) }
    sent = if @budget is some(budget) {
      history.packets_for(edit player, budget).tick
    } else {
      history.update_for(edit player).tick
    }

    _ = player.acknowledge(sent - @lag)
  }
}

fn peak_mebibytes() -> Int {
  :ok(_, _, bytes) = Process.resource_usage() else panic("can't read the peak memory")
  bytes >> 20
}

// Returns the peak memory after each room's first match, and after its last.
fn play_all(take rooms: List<Room>, matches_each: Size) -> (Int, Int) {
  var first = 0
  for round in 0..matches_each {
    for number in 0..rooms.size {
      rooms[number].play(MatchId(u64(round * rooms.size + number)))
    }

    if round == 0 { first = peak_mebibytes() }
  }

  last = peak_mebibytes()
  Console.print("{first} MiB after one match each, and {last} after {matches_each}")
  (first, last)
}

fn check_quiet_rooms(world_size: Size, settings: PacketSettings?, limit: Int) {
  (first, last) = play_all(List.filled_by(100, _ => Room { world_size, settings }), 30)
  if last > 2 * first or last >= limit { panic("that's too much") }
}

fn check_drawn_rooms(seed: Int) {
  var rng = random.new(seed)
  (first, last) = play_all(List.filled_by(100, _ => draw_room(edit rng)), 10)
  if last > first + first / 4 { panic("that's too much") }
}

fn main() {
  match Env.args() {
    ["quiet", _, _] => check_quiet_rooms(number_at(1), none, number_at(2))
    ["packets", _, _] => check_quiet_rooms(number_at(1), PacketSettings {}, number_at(2))
    ["drawn", _] => check_drawn_rooms(number_at(1))
    else => panic("see the top of bench/rooms.stet")
  }
}
