# snapshots

A Stet package for multiplayer games. The server keeps its recent world states in a ring, where they share the pages that didn't change. Each player is sent only the bytes that differ from the newest tick that they acknowledged, so a lost update never has to be sent again. Players with the same starting point share one buffer, and a player who falls off the ring gets a full state.

A world is a block of bytes of a fixed size, such as an array of entities. The package does no networking: an update is one message, and the game's transport carries it, in several packets if need be.

## Using it
Add this folder to your project with `stet add DIR game/snapshots`.

```stet
import game/snapshots { History, Player, Replica }

fn main() {
  // The server has one History, and a Player for each connection. Each client has a Replica.
  var world = List.filled(4096, u8(1))
  var history = History.new(0, world), player = Player.new()
  var replica = Replica.new(world.size)

  for tick in 1..=3 {
    // The server records the tick, and sends each player their bytes.
    world[tick] = 9
    history.record(tick, world)
    update = history.update_for(edit player)
    bytes = history.bytes_of(update)

    // The client applies them. If it can't, it still has its last world, and waits for the next.
    applied = replica.apply(bytes) catch refusal {
      Log.line("{refusal}")
      continue
    }

    // The client sends that tick back, and the server notes it whenever it arrives.
    if applied is some(ack) { _ = player.acknowledge(ack) }
    Console.print("tick {tick}: {bytes.size} bytes, same world: {replica.world() == world}")
  }
}
```

| Call | What it does |
|-|-|
| `History.new(tick, world, depth = 32)` | Starts a ring of `depth` ticks. Make it longer than a slow player's round trip, or they'll only get full states. |
| `history.record(tick, world)` | Adds a tick. It panics unless the tick is later than the last, and the world is the same size. |
| `history.update_for(edit player)` | Returns an `Update`, with its `tick` and its `baseline`, which is none for a full state. |
| `history.bytes_of(update)` | Lends the shared buffer. It panics if a later tick has been recorded since. |
| `player.acknowledge(tick)` | Takes any number from the network, and returns `:advanced`, `:outdated` or `:never_sent`. |
| `Replica.new(world_size, depth = 32)` | Needs the server's world size, and at least its depth. |
| `replica.apply(bytes)` | Returns the tick to acknowledge, or none for a late or repeated update. Fails with a `Refusal` if it's damaged or doesn't fit. |
| `replica.world()`, `replica.tick()` | The newest world that was applied, and its tick. |

A Player and its Replica belong to one connection to one History, so make both anew when a player reconnects. The checksum catches accidents and not forgery, so authenticate packets in your transport.

demo/main.stet shows three players who miss different updates (`stet run demo/main.stet`). The wire format is at the top of core/header.stet and core/encode.stet.

## Memory and speed
The newest tick's 512-byte pages are stored whole. Each older tick is a page list, which shares the pages that didn't change with the tick after it. A page that did change still shares its other 16-byte rows. `history.stored_bytes()` counts each version of a page in full, so it's usually several times the room that they take.

A History reserves its worst case when it's made, about 2.6 × depth × the world's size at a depth of 32, and a Replica about half of that. The system only supplies the part that gets used. With a 1 MiB world in which every byte changes on every tick, and 500 players at every lag, a server peaked at 83 MB. The encoder adds a 1 MiB table to the program. An update is at most 20 bytes, plus 590 for each page that differs.

bench/ plays a minute's match with 500 players, a depth of 32 and a 1 MiB world, in which a tenth of the entities move on each tick. To run it, use `stet build bench/main.stet -o tmp/bench && bench/run.sh tmp/bench`. These are the best of several runs on one core of a shared Xeon, where others took up to twice as long. Memory is for the whole process, and varies with how the system uses huge pages.

| Who | Time | Peak memory |
|-|-:|-:|
| The server: `record`, the acknowledgments and all 500 updates | 0.65 ms a tick | 10 to 18 MB |
| The same without AVX-512 | 0.7 ms a tick | the same |
| A player with a round trip of 2 to 24 ticks: `apply`, and reading every entity | 0.045 to 0.085 ms | 5 to 7 MB |
| A player who only gets full states | 0.19 ms | 5 MB |

On each tick, the first update that isn't a full state reads all the changes back to about the oldest baseline in use, and the others share that work. So the slowest player sets much of a tick's cost. If every byte of 1 MiB changes on every tick, one player who's 31 ticks behind takes 2.5 ms, and 500 at every lag take 10 ms.

## How sure it is
**Proved**
- An update's `baseline` is never a tick that the player hasn't acknowledged. It's the newest one that `acknowledge` accepted, whenever that's among the last `depth` ticks, and otherwise none.
- No acknowledgment moves a player's starting point backward. One for an update that they were sent moves it forward, if it's newer.
- `record`, `update_for`, `bytes_of`, `acknowledge` and `apply` never allocate, so no amount of lag takes more memory than was reserved.
- An update that's refused or ignored leaves the replica's tick as it was, and one that's applied moves its tick forward.
- No bytes can crash the code that parses a header.

**Checked on every call:** `apply` only accepts a world whose CRC-32C matches the one in the update.

**Only tested**
- Applying an update gives exactly the server's world, and an update's bytes really start from its `baseline`. The ring, the encoder, the decoder and the Replica are compared with plain versions, and the whole package with a model, on a network that loses, repeats and reorders messages.
- A sound update is accepted, so a player can always catch up.
- Unchanged pages and equal updates are shared, and the reserved memory is always enough.
- An update that's refused or ignored leaves the replica's world as it was. Updates are applied in place, and undone if they're refused.
- The rest of `apply` doesn't panic or loop forever on damaged input.
