# Reference
This page lists every call and its rules. [README.md](../README.md) explains the words that it uses.

## Whole updates
| Call | What it does |
|-|-|
| `MatchId(number)` | Names a match by any `number` from 0 to 2^64 − 1. |
| `History.new(match_id, tick, world, depth = 32, packets = none)` | Starts a ring of `depth` ticks. Make it longer than a slow player's round trip, or they'll only get full states. |
| `history.begin_match(match_id, tick, world)` | Begins a room's [next match](#the-next-match) in the last one's memory. It panics if the id is the last match's, or the world is another size. |
| `history.record(tick, world)` | Adds a tick. It panics unless the tick is later than the last, and the world is the same size. |
| `history.update_for(edit player)` | Returns an `Update`, with its `tick` and its `baseline`, which is none for a full state. It panics on a Player who got their first update from another match. |
| `history.bytes_of(update)` | Lends the shared buffer. It panics on another match's Update, or if a later tick has been recorded since. |
| `player.acknowledge(tick)` | Takes any number from the network, and returns `:advanced`, `:outdated` or `:never_sent`. |
| `player.match_id()` | The match that gave them their first update, or none before that. |
| `Replica.new(match_id, world_size, depth = 32, packets = none)` | Needs the server's match id and world size. With less than the server's depth, it refuses the updates that start too far back, as `:missing_baseline`. |
| `replica.apply(bytes)` | Returns the tick to acknowledge, or none for a late or repeated update. Fails with a `Refusal` if it's damaged or doesn't fit. Another match's update is refused as `:wrong_match(id)`, whatever its tick, so long as its header can be read. |
| `replica.world()`, `replica.tick()` | The newest world that was applied, and its tick. |
| `history.match_id()`, `replica.match_id()` | The id that each was made with. |

A Player and its Replica belong to one connection to one match, so make both anew when a player reconnects or starts their next match. The checksum catches accidents and not forgery, so authenticate packets in your transport.

The wire format is at the top of core/header.stet and core/encode.stet.

## Packets
| Call | What it does |
|-|-|
| `PacketSettings { size, spare_percent }` | The most bytes in a packet, from 256 to 65,507 (1,200 by default), of which 47 are its header. And the spares as a share of the data packets, from 0 to 100 (20 by default). |
| `history.packets_for(edit player, budget)` | Returns `Packets`, with their `size`, `tick` and `baseline`. That's all the packets of the player's differences, or their next `budget` packets of a full state, or no packets while they sit one out. It panics without settings, on a budget below 1, or on a Player who got their first update from another match. |
| `history.packet_of(packets, index)` | Lends one packet's shared buffer, for an index below `packets.size`. It panics on any other index, on another match's Packets, or if a later tick has been recorded since. |
| `packets.count()`, `packets.number_at(index)` | How many packets the whole update has, and which of them is at an index. |
| `replica.receive(bytes)` | The packet that finishes an update gets the answer that `apply` would give, and other sound ones give none. One that's damaged, cut short or made with other settings fails as `:malformed`, and a sound one from another match as `:wrong_match(id)`. It panics without settings. |
| `history.packet_settings()`, `replica.packet_settings()` | The settings that each was made with, or none. |

A Replica gathers the newest full state and the three newest differences at once, and drops any that are older.

Whole updates still work alongside packets, even for the same player. Tell the two apart in your own framing, since `apply` can't read a packet and `receive` can't read a whole update. The packets' wire format is at the top of core/packet.stet, core/layout.stet and core/pieces.stet.

### Sharing a full state
The server keeps one full state's packets for everyone who needs one. It replaces them with the newest tick's when they're asked for and half the depth old, and everyone then starts again from packet 0. But it waits if a request on any of the four recorded ticks just before left its player *partway* through it, which means that they hadn't yet been given every packet, spares included. A player who has stopped asking, is getting differences or is only going round again makes it wait no longer than that. And the wait ends when the full state's tick leaves the ring, since nobody could get differences from it.

So a player's first world may be almost the depth old, and differences take them on from there. If their link can't carry those, they end up *stranded*: they need a full state's packets again, having been given differences as packets since their last one's, and having confirmed nothing later than its tick. Their request gets the kept full state replaced if that's due, and if it's then the newest tick's, they start on it. Otherwise they sit that one out, and start on the next that they find kept, whatever its age. So keep asking for them: meanwhile each request gives zero packets, counts nothing as sent and leaves nobody partway. Confirming a tick that's in the ring still brings differences at once, and whole updates are never withheld.

## Match ids
Match ids keep rooms and successive matches apart, with two limits:
- **Matches with the same id can't be told apart.** Give each match an id that's never used again: 64 random bits, as below, or a counter that all your servers share and that survives a restart. A room's number won't do, since its next match would have it too, and `begin_match` only compares its id with the last one's. Tell players the id as they join, and don't read it from the first update to arrive, which may be the last match's.
- **An acknowledgment is a bare tick,** so your game has to drop those from another match. Send the id with each one, and compare it with `history.match_id()` before you call `acknowledge`. One that gets through may be believed, and that player then refuses updates until they confirm a later tick, or that one falls off the ring.

## The next match
Make one History for each room, and keep it. `begin_match` forgets the last match, and keeps its memory, world size, depth and packet settings. The last match's Players, Updates and Packets are then another match's.

```stet
import game/snapshots { History, MatchId, Player }

fn new_id() -> MatchId { MatchId(Random.bytes(8).load_le64(0)) }

fn main() {
  opening = List.filled(100_000, u8(1))
  var history = History.new(new_id(), 0, opening)

  for number in 1..=3 {
    if number > 1 { history.begin_match(new_id(), 0, opening) }
    var world = copy opening, player = Player.new()
    for tick in 1..=100 {
      world[0] = u8(tick)
      history.record(tick, world)
      _ = player.acknowledge(history.update_for(edit player).tick)
    }

    Console.print("match {number}: {history.stored_bytes()} bytes stored")
  }
}
```

A server that drops its Histories and makes new ones soon [takes up their whole reserves](measurements.md), which can be 15 times the memory. So when a room closes, keep its History for the next that opens. If your worlds differ in size, keep Histories of each size, or pad the worlds with zeros, which aren't sent.
