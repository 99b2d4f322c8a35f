// Rooms take turns to play the same quiet match again and again, each with one player. It panics if
// the process's peak memory reaches a limit, or doubles after each room's first match.
//
// The arguments are the world's size in bytes, the limit in MiB, and `packets` if the rooms have
// packet settings.

import snapshots { History, MatchId, PacketSettings, Player }
import unix { Process }

const room_count = 100
const matches_per_room = 30
const ticks_per_match = 100

type Room { world_size: Size, settings: PacketSettings?, history: History? = none }

fn Room.play(edit self, match_id: MatchId) {
  var world = List.filled(@world_size, u8(1)), player = Player.new()
  @history = History.new(match_id, 1, world, packets: @settings)
  edit history = @history else never
  for tick in 1..=ticks_per_match {
    world[0] = u8(tick)
    if tick > 1 { history.record(tick, world) }
    _ = player.acknowledge(history.update_for(edit player).tick)
  }
}

fn peak_mebibytes() -> Int {
  :ok(_, _, bytes) = Process.resource_usage() else panic("can't read the peak memory")
  bytes >> 20
}

// Returns the peak memory after each room's first match, and after its last.
fn play_all(edit rooms: [Room]) -> (Int, Int) {
  var first = 0
  for round in 0..matches_per_room {
    for number in 0..rooms.size {
      rooms[number].play(MatchId(u64(round * rooms.size + number)))
    }

    if round == 0 { first = peak_mebibytes() }
  }

  last = peak_mebibytes()
  Console.print("{first} MiB after one match each, and {last} after {matches_per_room}")
  (first, last)
}

fn argument(index: Size) -> Int {
  Env.args().get(index)?.to_int() else panic("see the top of bench/rooms.stet")
}

fn main() {
  settings = if Env.args().has("packets") { some(PacketSettings {}) } else { none }
  var rooms = List.filled_by(room_count, _ => Room { world_size: argument(0), settings })
  (first, last) = play_all(edit rooms)
  if last > 2 * first or last >= argument(1) { panic("that's too much") }
}
