# snapshots

A Stet package for multiplayer games. The server keeps its recent world states in a ring, where they share the pages that didn't change. Each player is sent only the bytes that differ from the newest tick that they acknowledged, so a lost update never has to be sent again. Players with the same starting point share one buffer, and a player who falls off the ring gets a full state.

A world is a block of bytes of a fixed size, such as an array of entities. The package does no networking: it gives an update as one message, or as [packets that survive loss](#packets), and the game's transport carries those.

## Using it
Add this folder to your project with `stet add DIR game/snapshots`.

```stet
import game/snapshots { History, MatchId, Player, Replica }

fn main() {
  // The server draws an id for each match, and tells it to the players as they join.
  match_id = MatchId(Random.bytes(8).load_le64(0))

  // The server has one History, and a Player for each connection. Each client has a Replica.
  var world = List.filled(4096, u8(1))
  var history = History.new(match_id, 0, world), player = Player.new()
  var replica = Replica.new(match_id, world.size)

  for tick in 1..=3 {
    // The server records the tick, and sends each player their bytes.
    world[tick] = 9
    history.record(tick, world)
    update = history.update_for(edit player)
    bytes = history.bytes_of(update)

    // The client applies them. If it can't, it still has its last world, and waits for the next.
    applied = replica.apply(bytes) catch refusal {
      Log.line("{refusal}")
      continue
    }

    // The client sends that tick back, and the server notes it whenever it arrives.
    if applied is some(ack) { _ = player.acknowledge(ack) }
    Console.print("tick {tick}: {bytes.size} bytes, same world: {replica.world() == world}")
  }
}
```

demo/main.stet shows three players who miss different updates (`stet run demo/main.stet`). The wire format is at the top of core/header.stet and core/encode.stet.

## Packets
Over UDP, one lost packet would lose a whole update. So give both sides the same `PacketSettings`, and ask for packets instead. An update's data packets form groups of up to 64, each group gets some spares, and any of a group's packets will do in place of any other.

```stet
import game/snapshots { History, MatchId, PacketSettings, Player, Replica }

fn main() {
  match_id = MatchId(Random.bytes(8).load_le64(0))
  settings = PacketSettings { size: 1200, spare_percent: 20 }
  budget = 25

  var world = List.filled(100_000, u8(1))
  var history = History.new(match_id, 0, world, packets: settings), player = Player.new()
  var replica = Replica.new(match_id, world.size, packets: settings)

  for tick in 1..=10 {
    world[tick] = 9
    history.record(tick, world)

    // The server sends each of these as a datagram, and here 5% are lost.
    packets = history.packets_for(edit player, budget)
    for index in 0..packets.size {
      bytes = history.packet_of(packets, index)
      if Random.below(100) < 5 { continue }

      // The client takes them in any order. One that's refused is as good as lost.
      _ = replica.receive(bytes) catch refusal {
        Log.line("{refusal}")
        continue
      }
    }

    // The client sends its newest tick on every tick, in case an acknowledgment was lost.
    if replica.tick() is some(ack) { _ = player.acknowledge(ack) }
    Console.print("tick {tick}: {packets.size} packets, same world: {replica.world() == world}")
  }
}
```

## More
docs/ has [every call](docs/reference.md), [advice on settings](docs/settings.md) and [measurements](docs/measurements.md).

## How sure it is
**Proved,** for worlds of any size and rings of any depth.

*A whole connection* (proved.stet), in a History's first match or a later one, on a network that loses, repeats and reorders messages. These suppose that the Replica has the server's match id, world size and packet settings, and at least its depth. They also suppose that no other match has that id, and that the player only acknowledges ticks that they applied.
- After a player applies an update, whole or from packets, their world is exactly the server's at that tick. This doesn't rest on the checksum.
- An update or a packet that arrives as it was sent is never refused, so the newest whole update always brings a player up to date. Refused bytes in between, and other players, make no difference.
- Any update from a History with another id is refused as `wrong_match`, with that id. It changes neither the player's world nor which of their own updates they can apply.
- An update never starts from a tick that the player hasn't acknowledged, or from an older one than an earlier update did.
- A group with 10 data packets needs any 10 different ones of its packets, and likewise for other sizes. Once every group of an update that's being gathered has enough, the player has that tick, unless they're already that far.
- A packet from a History with another id is refused, as `wrong_match` if the settings are the same. Neither that nor any other bytes that fail a packet's checks disturb what's being gathered.

*The server* (core/history.stet, core/player.stet, core/ring.stet):
- An update's `baseline` is the newest tick that `acknowledge` accepted, whenever that's among the last `depth` ticks, and otherwise none.
- `bytes_of` gives a header with the match's id, that baseline and the newest tick, and then exactly the differences between the worlds that were recorded at those two, or from zeros for a full state.
- Players with the same starting point get the same buffer. For each older tick, the ring holds only the rows that differ from the next.
- `bytes_of` never gives bytes for another match's Update, and Updates of different matches are never equal.
- Once a Player has had an update, no other match's `update_for` gives them one, whatever they acknowledge. It checks that on every call, and panics.
- No acknowledgment moves a player's starting point backward. One for an update that they were sent moves it forward, if it's newer. One from before their first update or after their latest is ignored.
- After `begin_match`, the ring has just the new world, and none of the last match's updates or packets are left to send. It frees nothing.
- `begin_match`, `record`, `update_for`, `bytes_of` and `acknowledge` never allocate, and the reserved room is always enough. They only panic as the table above says.

*The player* (core/replica.stet), given any bytes at all:
- `apply` never panics, never allocates and always ends.
- An update that's refused or ignored leaves the world, its tick and every older state as they were, so later updates can still start from them.
- An update is applied exactly when it has the Replica's match id, it's newer than the world, its baseline is held, it's well formed and its checksum matches. The older states stay as they were, and the oldest is only dropped to keep to the depth.

*Packets* (core/history.stet, core/layout.stet, core/replica.stet):
- No packet is over the size. An update has as few data packets and groups as it can, and each group has the share of spares, rounded up.
- `packets_for` starts from the confirmed tick whenever the ring has it, and then gives all the packets. Otherwise it gives the player's next ones of the kept full state, up to the budget, unless they sit it out. That counts as sent at its own tick, which is always in the ring.
- A request gives zero packets exactly when its player is stranded, and the kept full state isn't the newest tick's and is the first that they've found since their differences. That counts nothing as sent, and leaves nobody partway.
- Asking for a full state makes a new one in just three cases: none is kept, the kept one's tick has left the ring, or it's at least half the depth old and nobody was left partway through it on the four recorded ticks before. A player who has reached its last packet isn't partway, however often they go round.
- A newcomer who's given part of a full state, and asks again within four recorded ticks, goes on from where they were if the ring still has its tick, whoever else asks in between.
- Take a player who has confirmed their last full state, is given differences from it, and confirms nothing more. If they're served once on every tick, they start on another within twice the depth, whoever else asks. It's the newest tick's, from packet 0.
- On any one tick, players with the same starting point share their packets, and so do all who get a full state. They stay good until the next `record`. `packet_of` never gives bytes for another match's Packets.
- `packets_for`, `packet_of` and `receive` never allocate, and the reserved room is always enough. They only panic as the table says, whatever bytes `receive` is given.
- A packet that's refused or late, or that doesn't finish an update, leaves the world and every older state as they were. A packet only displaces an update that's older than its own.

**Where the proofs stop**
- With packets, it isn't proved that a player ever gets a world, or catches up from it. That depends on what their link carries.
- Damage is only noticed by the format and by a CRC-32C of the update and the resulting world, which `apply` checks before it accepts any update. So a forged update can give a player a wrong world, and so can about one in four billion damaged ones.
- A packet's damage is only noticed by its header and its own CRC-32C. One that gets past those can spoil or displace an update that's being gathered, and the update's checksum is then what protects the world.
- The proofs know a match only by its id, and take any tick that's given to `acknowledge` as meant for that Player's match. Those are the two limits above.
- An `Update` or `Packets` has to go to the History that returned it. Another History with the same id and tick may give the wrong bytes, or panic. Their Updates can also be equal, though their bytes differ. That goes for one History's matches too, since `begin_match` only compares its id with the last one's.
- `History.new` and `Replica.new` can run out of memory, or panic at a size that no machine has. Nothing is proved about time, or about how much of the reserve the system has to supply.
- The encoder's two tables, and the three for the spares' arithmetic, aren't proved. Every build checks all of their entries, and the proofs go on from there.

**Only tested**
- The count that `stored_bytes` returns, and that a quiet game stays near the start of its reserve.
- A later match sends the same bytes as it would from a new History, and rooms that play the same matches again take about the same memory.
- `bytes_of` and `packet_of` panic on what's from before the last `record`.
- The updates that are gathered are the newest full state and the three newest differences.
- A packet with a flipped bit or a lost end is refused, and a player starts each new full state at packet 0.
- Several players who come, go and acknowledge each get the right packets through a whole match, against a model.
- Other players can't stop a player from catching up, if that player is served on every tick, and their link lets them catch up from a new full state.
- A player on a poor link joins in time. The advice on choosing settings is arithmetic, and only the benchmark's settings are tested.
- A Replica that's shallower than its server, and a player who confirms a tick that they don't have, catch up again with the right world.
- The checksum covers the match id.
- The wire format doesn't change by accident. The proofs have their own statement of it, in core/format.stet and core/difference.stet, but share the headers' layouts with the code.
- The built program, with its vector instructions, does what the source says. The scripts in test/ play matches with worlds of up to 1 MiB, and send one of 16 MiB as packets.

The tests also compare the ring, the encoder, the decoder and the Replica with plain versions, and the whole package with a model. For the last three, they draw worlds of up to three blocks, and for the last two, depths of up to 40. Another model checks the answer to every packet.
