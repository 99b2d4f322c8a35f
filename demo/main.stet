// A server and three players, in one program. Minjun and Seoyeon hear everything, apart from one
// update that Seoyeon loses. Jiho goes through a tunnel for longer than the ring lasts.
import snapshots { History, MatchId, Player, Replica }

const match_id = MatchId(1)
const world_size = 4096
const depth = 4

// In a real game, the server has the Player, and the Replica is on the player's machine.
type Connection { name: Text, lost_ticks: List<Int>, player: Player, replica: Replica }

fn connect(name: Str, lost_ticks: [Int]) -> Connection {
  Connection {
    name,
    lost_ticks,
    player: Player.new(),
    replica: Replica.new(match_id, world_size, depth),
  }
}

// The world is 64 monsters of 64 bytes. Each starts with its position, and one moves on each tick.
fn move_a_monster(edit world: [u8], tick: Int) { world.store_le32(64 * tick, u32(1000 + tick)) }

fn main() {
  var world = List.filled_by(world_size, at => u8(at % 7))
  var history = History.new(match_id, 0, world, depth)
  var connections = [connect("Minjun", []), connect("Seoyeon", [3]), connect("Jiho", [2, 3, 4, 5])]

  for tick in 1..=7 {
    move_a_monster(edit world, tick)
    history.record(tick, world)

    var line = "tick {tick}"
    for edit connection in connections {
      update = history.update_for(edit connection.player)
      bytes = history.bytes_of(update)
      if connection.lost_ticks.has(tick) {
        line.add(" | {connection.name}: lost")
        continue
      }

      if connection.replica.apply(bytes) is some(applied) {
        _ = connection.player.acknowledge(applied)
      }

      start = if update.baseline is some(baseline) { "since {baseline}" } else { "in full" }
      line.add(" | {connection.name}: {bytes.size} bytes {start}")
    }

    Console.print(line)
  }

  in_step = connections.count(connection => connection.replica.world() == world)
  Console.print("{in_step} of {connections.size} players have the server's world")
}
