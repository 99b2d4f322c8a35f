# snapshots

A Stet package for multiplayer games. The server keeps its recent world states in a ring, where they share the pages that didn't change. Each player is sent only the bytes that differ from the newest tick that they acknowledged, so a lost update never has to be sent again. Players with the same starting point share one buffer, and a player who falls off the ring gets a full state.

A world is a block of bytes of a fixed size, such as an array of entities. The package does no networking: it gives an update as one message, or as [packets that survive loss](#packets), and the game's transport carries those.

## Using it
Add this folder to your project with `stet add DIR game/snapshots`.

```stet
import game/snapshots { History, MatchId, Player, Replica }

fn main() {
  // The server draws an id for each match, and tells it to the players as they join.
  match_id = MatchId(Random.bytes(8).load_le64(0))

  // The server has one History, and a Player for each connection. Each client has a Replica.
  var world = List.filled(4096, u8(1))
  var history = History.new(match_id, 0, world), player = Player.new()
  var replica = Replica.new(match_id, world.size)

  for tick in 1..=3 {
    // The server records the tick, and sends each player their bytes.
    world[tick] = 9
    history.record(tick, world)
    update = history.update_for(edit player)
    bytes = history.bytes_of(update)

    // The client applies them. If it can't, it still has its last world, and waits for the next.
    applied = replica.apply(bytes) catch refusal {
      Log.line("{refusal}")
      continue
    }

    // The client sends that tick back, and the server notes it whenever it arrives.
    if applied is some(ack) { _ = player.acknowledge(ack) }
    Console.print("tick {tick}: {bytes.size} bytes, same world: {replica.world() == world}")
  }
}
```

| Call | What it does |
|-|-|
| `MatchId(number)` | Names a match by any `number` from 0 to 2^64 − 1. |
| `History.new(match_id, tick, world, depth = 32, packets = none)` | Starts a ring of `depth` ticks. Make it longer than a slow player's round trip, or they'll only get full states. |
| `history.begin_match(match_id, tick, world)` | Begins a room's [next match](#the-next-match) in the last one's memory. It panics if the id is the last match's, or the world is another size. |
| `history.record(tick, world)` | Adds a tick. It panics unless the tick is later than the last, and the world is the same size. |
| `history.update_for(edit player)` | Returns an `Update`, with its `tick` and its `baseline`, which is none for a full state. It panics on a Player who got their first update from another match. |
| `history.bytes_of(update)` | Lends the shared buffer. It panics on another match's Update, or if a later tick has been recorded since. |
| `player.acknowledge(tick)` | Takes any number from the network, and returns `:advanced`, `:outdated` or `:never_sent`. |
| `player.match_id()` | The match that gave them their first update, or none before that. |
| `Replica.new(match_id, world_size, depth = 32, packets = none)` | Needs the server's match id and world size. With less than the server's depth, it refuses the updates that start too far back. |
| `replica.apply(bytes)` | Returns the tick to acknowledge, or none for a late or repeated update. Fails with a `Refusal` if it's damaged or doesn't fit. Another match's update is refused as `:wrong_match(id)`, whatever its tick, so long as its header can be read. |
| `replica.world()`, `replica.tick()` | The newest world that was applied, and its tick. |
| `history.match_id()`, `replica.match_id()` | The id that each was made with. |

A Player and its Replica belong to one connection to one match, so make both anew when a player reconnects or starts their next match. The checksum catches accidents and not forgery, so authenticate packets in your transport.

Match ids keep rooms and successive matches apart, with two limits:
- **Matches with the same id can't be told apart.** Give each match an id that's never used again: 64 random bits, as above, or a counter that all your servers share and that survives a restart. A room's number won't do, since its next match would have it too. Tell players the id as they join, and don't read it from the first update to arrive, which may be the last match's.
- **An acknowledgment is a bare tick,** so your game has to drop those from another match. Send the id with each one, and compare it with `history.match_id()` before you call `acknowledge`. One that gets through may be believed, and that player then refuses updates until they confirm a later tick, or that one falls off the ring.

demo/main.stet shows three players who miss different updates (`stet run demo/main.stet`). The wire format is at the top of core/header.stet and core/encode.stet.

### The next match
Make one History for each room, and keep it. `begin_match` forgets the last match, and keeps its memory, world size, depth and packet settings. The last match's Players, Updates and Packets are then another match's.

```stet
import game/snapshots { History, MatchId, Player }

fn new_id() -> MatchId { MatchId(Random.bytes(8).load_le64(0)) }

fn main() {
  opening = List.filled(100_000, u8(1))
  var history = History.new(new_id(), 0, opening)

  for number in 1..=3 {
    if number > 1 { history.begin_match(new_id(), 0, opening) }
    var world = copy opening, player = Player.new()
    for tick in 1..=100 {
      world[0] = u8(tick)
      history.record(tick, world)
      _ = player.acknowledge(history.update_for(edit player).tick)
    }

    Console.print("match {number}: {history.stored_bytes()} bytes stored")
  }
}
```

A server that drops its Histories and makes new ones soon [takes up their whole reserves](#memory-and-speed), which can be 15 times the memory. So when a room closes, keep its History for the next that opens. If your worlds differ in size, keep Histories of each size, or pad the worlds with zeros, which aren't sent.

## Packets
Over UDP, one lost packet would lose a whole update. So give both sides the same `PacketSettings`, and ask for packets instead. An update's data packets form groups of up to 64, each group gets some spares, and any of a group's packets will do in place of any other.

```stet
import game/snapshots { History, MatchId, PacketSettings, Player, Replica }

fn main() {
  match_id = MatchId(Random.bytes(8).load_le64(0))
  settings = PacketSettings { size: 1200, spare_percent: 20 }
  budget = 25

  var world = List.filled(100_000, u8(1))
  var history = History.new(match_id, 0, world, packets: settings), player = Player.new()
  var replica = Replica.new(match_id, world.size, packets: settings)

  for tick in 1..=10 {
    world[tick] = 9
    history.record(tick, world)

    // The server sends each of these as a datagram, and here 5% are lost.
    packets = history.packets_for(edit player, budget)
    for index in 0..packets.size {
      bytes = history.packet_of(packets, index)
      if Random.below(100) < 5 { continue }

      // The client takes them in any order. One that's refused is as good as lost.
      _ = replica.receive(bytes) catch refusal {
        Log.line("{refusal}")
        continue
      }
    }

    // The client sends its newest tick on every tick, in case an acknowledgment was lost.
    if replica.tick() is some(ack) { _ = player.acknowledge(ack) }
    Console.print("tick {tick}: {packets.size} packets, same world: {replica.world() == world}")
  }
}
```

| Call | What it does |
|-|-|
| `PacketSettings { size, spare_percent }` | The most bytes in a packet, from 256 to 65,507 (1,200 by default), of which 47 are its header. And the spares as a share of the data packets, from 0 to 100 (20 by default). |
| `history.packets_for(edit player, budget)` | Returns `Packets`, with their `size`, `tick` and `baseline`. That's all the packets of the player's differences, or their next `budget` packets of a full state, or no packets while they sit one out. It panics without settings, on a budget below 1, or on a Player who got their first update from another match. |
| `history.packet_of(packets, index)` | Lends one packet's shared buffer, for an index below `packets.size`. It panics on any other index, on another match's Packets, or if a later tick has been recorded since. |
| `packets.count()`, `packets.number_at(index)` | How many packets the whole update has, and which of them is at an index. |
| `replica.receive(bytes)` | The packet that finishes an update gets the answer that `apply` would give, and other sound ones give none. One that's damaged, cut short or made with other settings fails as `:malformed`, and a sound one from another match as `:wrong_match(id)`. It panics without settings. |
| `history.packet_settings()`, `replica.packet_settings()` | The settings that each was made with, or none. |

The server keeps one full state's packets for everyone who needs one. It replaces them with the newest tick's when they're asked for and half the depth old, and everyone then starts again from packet 0. But it waits if a request on any of the four recorded ticks just before left its player *partway* through it, which means that they hadn't yet been given every packet, spares included. A player who has stopped asking, is getting differences or is only going round again makes it wait no longer than that. And the wait ends when the full state's tick leaves the ring, since nobody could get differences from it.

So a player's first world may be almost the depth old, and differences take them on from there. If their link can't carry those, they end up *stranded*: they need a full state's packets again, having been given differences as packets since their last one's, and having confirmed nothing later than its tick. Their request gets the kept full state replaced if that's due, and if it's then the newest tick's, they start on it. Otherwise they sit that one out, and start on the next that they find kept, whatever its age. So keep asking for them: meanwhile each request gives zero packets, counts nothing as sent and leaves nobody partway. Confirming a tick that's in the ring still brings differences at once, and whole updates are never withheld.

A Replica gathers the newest full state and the three newest differences at once, and drops any that are older.

Whole updates still work alongside packets, even for the same player. Tell the two apart in your own framing, since `apply` can't read a packet and `receive` can't read a whole update. The packets' wire format is at the top of core/packet.stet, core/layout.stet and core/pieces.stet.

### Choosing the spares, budget and depth
If these don't suit a player's link, that player may never join.
- **Spares:** about four times the loss that you expect, [if it's random](#evenly-spaced-loss). With 5% lost at random and 20% spares, an update of 30 data packets is lost 0.2% of the time, and a full group of 64 only 0.003%. The worst case is 5 data packets, with their one spare, at 3%. With 10% spares it would be 10%, and with 10% lost, 35% spares keep it under 3%.
- **Serve a joining player on at least every fourth recorded tick,** or they aren't waited for.
- **Budget:** one *round* of a full state takes `packets.count()` ÷ `budget` requests, rounded up. That's as many ticks if you ask on every tick, and twice as many on every other. Only a player's first round is waited for, so the spares have to cover their loss. Keep the budget within what their link carries in a tick, since the excess is lost in long runs, which spares can't make up.
- **Depth:** at least a round plus the longest round trip, in ticks, since a full state has to still be in the ring when its acknowledgment arrives. That's enough for a player who starts on a new full state. Aim for twice that, so that one who finds it half the depth old is in time too. While others keep it waiting, a newcomer may find it older still. Anyone who's too late for one full state starts again on the next. If the budget that you need is too much for the link, use a deeper ring, though that [has a cost](#a-change-thats-too-large-for-a-link).
- **Differences ignore the budget.** A player's first ones cover their round and their round trip, plus the full state's age when they began. That can be almost the whole depth, and their link has to carry that many packets in a tick. If it only carries those from a new full state, other players can delay them by up to twice the depth, but can't stop them.
- **A player who isn't served on every tick needs a link that allows for a slightly older full state,** since another's request may have had it made between two of theirs. On every fourth tick, that's up to three ticks older.

In the benchmark's match a full state is about 600 packets with its spares. bench/join.stet has six players arrive during its first 16 ticks, with a depth of 32, a round trip of 6 ticks, 5% loss and links that carry 100 packets a tick.

| Budget | A round | They have a world in | Of the next 3,000 ticks, they apply |
|-:|-:|-|-|
| 100 | 6 or 7 ticks | 8 ticks | over 99% |
| 40 | about 15 | 16 or 17 | over 99% |
| 30 | about 20 | 20 to 22, or 38 for the last, who has to start again | over 98% |

### Evenly spaced loss
Packets are dealt to their groups in turn. So if a link loses every nth packet, and n shares a large factor with the number of groups, the losses all fall on one or two groups, whose spares can't make them up. That can keep a player out for good, though they lose far less than the advice above allows.

In the benchmark's match a full state has 8 groups. With 20% spares, a lone player first has a world at these ticks (bench/limits.stet):

| They lose every | Budget of 40 | Budget of 100 | Budget of 40, in a random order |
|-|-|-|-|
| 32nd packet | never, in 3,000 ticks | 11 | 17 |
| 40th packet | 21, in their second round | 10 | 17 |

So send each request's packets in a random order, which `packet_of` allows. Or raise the budget until two rounds fit in half the depth, so that the second can bring what the first lost.

### A change that's too large for a link
A player gets differences for as long as the ring has the tick that they confirmed. If one change makes those more than their link carries in a tick, they can't finish any. They're frozen until that tick leaves the ring, and then need a full state. So **a deeper ring makes the freeze longer.** In the benchmark's match, after 100,000 bytes change at once, a player whose link carries 100 packets a tick has no new world for 37 ticks. At a depth of 128, it's 133.

So keep the ring no deeper than your players need, and spread a large change over enough ticks that a round trip's share of it fits their links. You can also step in when a player's differences stay too large, which `packets.size` and `packets.baseline` show:
- Send them a whole update, over a reliable channel.
- Or replace their Player with a new one, and let them keep their Replica. They then start on a full state at once, within their budget. Doing that when their baseline is 20 ticks old cuts the 133 ticks to 26.

## Memory and speed
The newest tick's 512-byte pages are stored whole. Each older tick is a page list, which shares the pages that didn't change with the tick after it. A page that did change still shares its other 16-byte rows. `history.stored_bytes()` counts each version of a page in full, so it's usually several times the room that they take.

A History reserves its worst case when it's made, about 2.6 × depth × the world's size at a depth of 32, and a Replica about half of that. Some of it is reserved in whole blocks of 64 KiB. With a 1 MiB world in which every byte changes on every tick, and 500 players at every lag, a server peaked at 83 MB. The encoder adds a 1 MiB table to the program. An update is at most 28 bytes, plus 590 for each page that differs.

Only a side that's given packet settings reserves room for packets. With the defaults, that's about 1.5 × depth × the world's size more for a History, and 5.5 × the world's size more for a Replica.

The system only supplies the part of a reserve that gets used, so long as it's fresh memory. Once a program has dropped a History, a Replica or another large list, a new one may get memory that has to be cleared, and then takes up its whole reserve. `begin_match` avoids that, and a room only grows when a match needs more than any before it. These are the peaks of 100 quiet rooms with one player each (bench/rooms.stet), in MiB:

| Worlds | One match each | 30, with `begin_match` | 30, each with a new History |
|-|-:|-:|-:|
| 100,000 bytes | 60 | 60 | 915 |
| The same, with packet settings | 80 | 80 | 1,431 |
| 256 KiB | 118 | 118 to 132 | 2,112 |

Over time the system may move some of it into huge pages, which adds a little. After 4,000 matches each, the last two rows took 117 and 134.

bench/ plays a minute's match with 500 players, a depth of 32 and a 1 MiB world, in which a tenth of the entities move on each tick. To run it, use `stet build bench/main.stet -o tmp/bench && bench/run.sh tmp/bench`. These are the best of several runs on one core of a shared Xeon, where others took up to twice as long. Memory is for the whole process, and varies with how the system uses huge pages.

| Who | Time | Peak memory |
|-|-:|-:|
| The server: `record`, the acknowledgments and all 500 updates | 0.7 ms a tick | 10 to 18 MB |
| The same without AVX-512 | 0.75 ms a tick | the same |
| A player with a round trip of 2 to 24 ticks: `apply`, and reading every entity | 0.045 to 0.085 ms | 5 to 7 MB |
| A player who only gets full states | 0.19 ms | 5 MB |

With packets for all 500 players, the server takes 1.0 ms a tick and 14 to 21 MB, or 4 ms if every entity moves. That's on an AMD EPYC, where the first row takes 0.5 ms. It includes `packet_of` for every packet, but not sending them.

On each tick, the first update that isn't a full state reads all the changes back to about the oldest baseline in use, and the others share that work. So the slowest player sets much of a tick's cost. If every byte of 1 MiB changes on every tick, one player who's 31 ticks behind takes 2.5 ms, and 500 at every lag take 12 ms.

## How sure it is
**Proved,** for worlds of any size and rings of any depth.

*A whole connection* (proved.stet), in a History's first match or a later one, on a network that loses, repeats and reorders messages. These suppose that the Replica has the server's match id, world size and packet settings, and at least its depth. They also suppose that no other match has that id, and that the player only acknowledges ticks that they applied.
- After a player applies an update, whole or from packets, their world is exactly the server's at that tick. This doesn't rest on the checksum.
- An update or a packet that arrives as it was sent is never refused, so the newest whole update always brings a player up to date. Refused bytes in between, and other players, make no difference.
- Any update from a History with another id is refused as `wrong_match`, with that id. It changes neither the player's world nor which of their own updates they can apply.
- An update never starts from a tick that the player hasn't acknowledged, or from an older one than an earlier update did.
- A group with 10 data packets needs any 10 different ones of its packets, and likewise for other sizes. Once every group of an update that's being gathered has enough, the player has that tick, unless they're already that far.
- A packet from a History with another id is refused, as `wrong_match` if the settings are the same. Neither that nor any other bytes that fail a packet's checks disturb what's being gathered.

*The server* (core/history.stet, core/player.stet, core/ring.stet):
- An update's `baseline` is the newest tick that `acknowledge` accepted, whenever that's among the last `depth` ticks, and otherwise none.
- `bytes_of` gives a header with the match's id, that baseline and the newest tick, and then exactly the differences between the worlds that were recorded at those two, or from zeros for a full state.
- Players with the same starting point get the same buffer. For each older tick, the ring holds only the rows that differ from the next.
- `bytes_of` never gives bytes for another match's Update, and Updates of different matches are never equal.
- Once a Player has had an update, no other match's `update_for` gives them one, whatever they acknowledge. It checks that on every call, and panics.
- No acknowledgment moves a player's starting point backward. One for an update that they were sent moves it forward, if it's newer. One from before their first update or after their latest is ignored.
- After `begin_match`, the ring has just the new world, and none of the last match's updates or packets are left to send. It frees nothing.
- `begin_match`, `record`, `update_for`, `bytes_of` and `acknowledge` never allocate, and the reserved room is always enough. They only panic as the table above says.

*The player* (core/replica.stet), given any bytes at all:
- `apply` never panics, never allocates and always ends.
- An update that's refused or ignored leaves the world, its tick and every older state as they were, so later updates can still start from them.
- An update is applied exactly when it has the Replica's match id, it's newer than the world, its baseline is held, it's well formed and its checksum matches. The older states stay as they were, and the oldest is only dropped to keep to the depth.

*Packets* (core/history.stet, core/layout.stet, core/replica.stet):
- No packet is over the size. An update has as few data packets and groups as it can, and each group has the share of spares, rounded up.
- `packets_for` starts from the confirmed tick whenever the ring has it, and then gives all the packets. Otherwise it gives the player's next ones of the kept full state, up to the budget, unless they sit it out. That counts as sent at its own tick, which is always in the ring.
- A request gives zero packets exactly when its player is stranded, and the kept full state isn't the newest tick's and is the first that they've found since their differences. That counts nothing as sent, and leaves nobody partway.
- Asking for a full state makes a new one in just three cases: none is kept, the kept one's tick has left the ring, or it's at least half the depth old and nobody was left partway through it on the four recorded ticks before. A player who has reached its last packet isn't partway, however often they go round.
- A newcomer who's given part of a full state, and asks again within four recorded ticks, goes on from where they were if the ring still has its tick, whoever else asks in between.
- Take a player who has confirmed their last full state, is given differences from it, and confirms nothing more. If they're served once on every tick, they start on another within twice the depth, whoever else asks. It's the newest tick's, from packet 0.
- On any one tick, players with the same starting point share their packets, and so do all who get a full state. They stay good until the next `record`. `packet_of` never gives bytes for another match's Packets.
- `packets_for`, `packet_of` and `receive` never allocate, and the reserved room is always enough. They only panic as the table says, whatever bytes `receive` is given.
- A packet that's refused or late, or that doesn't finish an update, leaves the world and every older state as they were. A packet only displaces an update that's older than its own.

**Where the proofs stop**
- With packets, it isn't proved that a player ever gets a world, or catches up from it. That depends on what their link carries.
- Damage is only noticed by the format and by a CRC-32C of the update and the resulting world, which `apply` checks before it accepts any update. So a forged update can give a player a wrong world, and so can about one in four billion damaged ones.
- A packet's damage is only noticed by its header and its own CRC-32C. One that gets past those can spoil or displace an update that's being gathered, and the update's checksum is then what protects the world.
- The proofs know a match only by its id, and take any tick that's given to `acknowledge` as meant for that Player's match. Those are the two limits above.
- An `Update` or `Packets` has to go to the History that returned it. Another History with the same id and tick may give the wrong bytes, or panic. Their Updates can also be equal, though their bytes differ. That goes for one History's matches too, since `begin_match` only compares its id with the last one's.
- `History.new` and `Replica.new` can run out of memory, or panic at a size that no machine has. Nothing is proved about time, or about how much of the reserve the system has to supply.
- The encoder's two tables, and the three for the spares' arithmetic, aren't proved. Every build checks all of their entries, and the proofs go on from there.

**Only tested**
- The count that `stored_bytes` returns, and that a quiet game stays near the start of its reserve.
- A later match sends the same bytes as it would from a new History, and rooms that play the same matches again take about the same memory.
- `bytes_of` and `packet_of` panic on what's from before the last `record`.
- The updates that are gathered are the newest full state and the three newest differences.
- A packet with a flipped bit or a lost end is refused, and a player starts each new full state at packet 0.
- Several players who come, go and acknowledge each get the right packets through a whole match, against a model.
- Other players can't stop a player from catching up, if that player is served on every tick, and their link lets them catch up from a new full state.
- A player on a poor link joins in time. The advice on choosing settings is arithmetic, and only the benchmark's settings are tested.
- A Replica that's shallower than its server, and a player who confirms a tick that they don't have, catch up again with the right world.
- The checksum covers the match id.
- The wire format doesn't change by accident. The proofs have their own statement of it, in core/format.stet and core/difference.stet, but share the headers' layouts with the code.
- The built program, with its vector instructions, does what the source says. The scripts in test/ play matches with worlds of up to 1 MiB, and send one of 16 MiB as packets.

The tests also compare the ring, the encoder, the decoder and the Replica with plain versions, and the whole package with a model. For the last three, they draw worlds of up to three blocks, and for the last two, depths of up to 40. Another model checks the answer to every packet.
