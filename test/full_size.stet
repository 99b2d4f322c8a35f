// Runs 500 players at a real game's size, panics if one ends up with a wrong world, and prints how
// long it took. Arguments: the world's size in KiB, and the percentage of entities that move in a
// tick.
import random
import snapshots { History, MatchId, Player, Replica }

const match_id = MatchId(1)
const player_count = 500
const tick_count = 300
const entity_size = 64
const loss = 0.05

// Only some players apply their updates, or they'd push the server's data out of the cache.
const replica_spacing = 49

// `acks` has what's on its way back to the server, with one place for each tick of delay.
type Connection { player: Player, replica: Replica?, acks: Deque<Int?> }

type Totals {
  recording: Duration = 0s,
  building: Duration = 0s,
  applying: Duration = 0s,
  applied: Int = 0,
  bytes_sent: Int = 0,
  full_states: Int = 0,
}

// Most round trips take 1 to 8 ticks. One player in ten takes up to 40, which is past the ring's
// end.
fn connect(number: Int, world_size: Size) -> Connection {
  var acks = Deque<Int?>()
  for _ in 0..(if number % 10 == 0 { 40 - number / 10 % 32 } else { 1 + number % 8 }) {
    acks.push_back(none)
  }

  replica = if number % replica_spacing == 0 { Replica.new(match_id, world_size) } else { none }
  Connection { player: Player.new(), replica, acks }
}

// An entity starts with three coordinates of four bytes each.
fn move_entities(edit world: [u8], percent: Int, edit rng: random.Rng) {
  entity_count = world.size / entity_size
  for _ in 0..entity_count * percent / 100 {
    edit entity = world.chunk(rng.below(entity_count), entity_size)
    for at in 0..12 by 4 {
      entity.store_le32(at, entity.load_le32(at) +% u32(rng.below(300)))
    }
  }
}

fn timed(edit total: Duration, work: fn()) {
  start = Clock.monotonic()
  work()
  total += Clock.monotonic() - start
}

fn argument(position: Int, default: Int) -> Int {
  text = Env.args().get(position) else return default
  text.to_int() else panic("usage: full_size [KIB [PERCENT]]")
}

fn main() {
  var rng = random.new(1), totals = Totals {}
  var world = rng.bytes(argument(0, 1024) * 1024)
  percent = argument(1, 5)
  var history = History.new(match_id, 0, world)
  var connections = List.filled_by(player_count, number => connect(number, world.size))

  for tick in 1..=tick_count {
    move_entities(edit world, percent, edit rng)
    timed(edit totals.recording, () => history.record(tick, world))

    var updates = List<snapshots.Update>()
    timed(edit totals.building, () => {
      for edit connection in connections {
        if connection.acks.pop_front() is some(some(ack)) { _ = connection.player.acknowledge(ack) }
        updates.push(history.update_for(edit connection.player))
      }
    })

    for number, update in updates {
      edit connection = connections[number]
      bytes = history.bytes_of(update)
      totals.bytes_sent += bytes.size
      totals.full_states += Int(update.baseline is none)

      arrives = not rng.chance(loss)
      connection.acks.push_back(if arrives and not rng.chance(loss) { tick } else { none })
      if arrives and edit connection.replica is some(replica) {
        start = Clock.monotonic()
        applied = replica.apply(bytes)
        totals.applying += Clock.monotonic() - start
        totals.applied += 1
        if applied != tick or replica.world() != world {
          panic("player {number} is wrong at tick {tick}")
        }
      }
    }
  }

  sent = tick_count * player_count
  Console.print("record       {totals.recording / tick_count} a tick")
  Console.print("update_for   {totals.building / tick_count} a tick, for {player_count} players")
  Console.print("apply        {totals.applying / totals.applied} an update")
  Console.print(
    "sent         {totals.bytes_sent / sent} bytes an update, with {totals.full_states} of {sent} in full"
  )
  Console.print("pages held   {history.stored_bytes() / 1024} KiB")
}
