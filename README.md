# snapshots

This Stet package keeps the players of a multiplayer game in step with their server, on a network that loses messages. The server remembers its recent world states, and sends each player only the bytes that have changed since a state that the player is known to have. So a lost message never has to be sent again, and the server's memory stays fixed however badly its players lag.

The package does no networking. It gives you bytes to send, and your game carries them.

## How it works
A *world* is a block of bytes of a fixed size, such as an array of entities, and every player sees all of it. A *tick* is your game's number for a moment. The server records the world at each tick in a `History`, which keeps the last few in a *ring*. How many it keeps is its *depth*, which is 32 by default.

The server sends each player an *update*, which their `Replica` applies to its copy of the world. The player then *acknowledges* that tick, and the server notes it in a `Player`. The newest tick that they've confirmed in this way is their *baseline*, and their next update has only the *differences* from it. A player who has no baseline in the ring gets a *full state* instead, which is the differences from a world of zeros.

## A first example
Make a project and add this package to it, where DIR is the path of this folder:

```sh
stet new mygame tool empty
cd mygame
stet add DIR game/snapshots
```

Put this in src/main.stet, and run it with `stet run`:

```stet
import game/snapshots { History, MatchId, Player, Replica }

fn main() {
  // The server draws an id for each match, and tells it to the players as they join.
  match_id = MatchId(Random.bytes(8).load_le64(0))

  // The server has one History, and a Player for each connection. Each client has a Replica.
  var world = List.filled(4096, u8(1))
  var history = History.new(match_id, 0, world), player = Player.new()
  var replica = Replica.new(match_id, world.size)

  for tick in 1..=4 {
    // The server records the tick, and sends each player their bytes.
    world[tick] = 9
    history.record(tick, world)
    update = history.update_for(edit player)
    bytes = history.bytes_of(update)
    if tick == 3 {
      Console.print("tick {tick}: {bytes.size} bytes, lost on the way")
      continue
    }

    // The client applies them. If it can't, it still has its last world, and waits for the next.
    applied = replica.apply(bytes) catch refusal {
      Log.line("{refusal}")
      continue
    }

    // The client sends that tick back, and the server notes it whenever it arrives.
    if applied is some(ack) { _ = player.acknowledge(ack) }
    Console.print("tick {tick}: {bytes.size} bytes, same world: {replica.world() == world}")
  }
}
```

```text
tick 1: 4676 bytes, same world: true
tick 2: 36 bytes, same world: true
tick 3: 36 bytes, lost on the way
tick 4: 37 bytes, same world: true
```

Tick 1 brings a full state, and the others bring differences. Tick 4's start from tick 2, so they include the change that was lost. To see three players who miss different updates, run `stet run demo/main.stet` in this folder.

## Sending packets
Over UDP, a large update takes many packets, and losing one would lose it all. So give both sides the same `PacketSettings`, and ask for packets instead. An update's data packets form groups of up to 64, and each group gets some *spares*, any of which can stand in for any packet that the group lost. A full state is spread over several ticks, and the *budget* says how many of its packets one request gives.

```stet
import game/snapshots { History, MatchId, PacketSettings, Player, Replica }

fn main() {
  match_id = MatchId(Random.bytes(8).load_le64(0))
  settings = PacketSettings { size: 1200, spare_percent: 20 }

  var world = List.filled(100_000, u8(1))
  var history = History.new(match_id, 0, world, packets: settings), player = Player.new()
  var replica = Replica.new(match_id, world.size, packets: settings)

  for tick in 1..=4 {
    world[tick] = 9
    history.record(tick, world)

    // The server sends each of these as a datagram. Here the first is always lost.
    packets = history.packets_for(edit player, budget: 40)
    for index in 0..packets.size {
      bytes = history.packet_of(packets, index)
      if index == 0 { continue }

      // The client takes them in any order. One that's refused is as good as lost.
      _ = replica.receive(bytes) catch refusal {
        Log.line("{refusal}")
        continue
      }
    }

    // The client sends its newest tick on every tick, in case an acknowledgment was lost.
    if replica.tick() is some(ack) { _ = player.acknowledge(ack) }
    Console.print("tick {tick}: {packets.size} packets, same world: {replica.world() == world}")
  }
}
```

```text
tick 1: 40 packets, same world: false
tick 2: 40 packets, same world: false
tick 3: 40 packets, same world: false
tick 4: 2 packets, same world: true
```

The first three ticks bring tick 1's full state, and the fourth brings the differences from it.

## Where to read more
- [docs/reference.md](docs/reference.md) lists every call, and says how players share a full state and how a room begins its next match.
- [docs/settings.md](docs/settings.md) helps you choose the spares, the budget and the depth, and cope with difficult links.
- [docs/measurements.md](docs/measurements.md) gives memory and speed. In its benchmark, a server with 500 players and a world of 1 MiB takes about a millisecond a tick.

## What is proved
These promises hold for worlds of any size and rings of any depth. Each one names the function or the type whose claims prove it.

**A whole connection** is proved in proved/connection.stet, on a network that loses, repeats and reorders messages, in a History's first match or a later one. The proof supposes that the Replica has the server's match id, world size and packet settings, and at least its depth. It also supposes that no other match has that id, and that the player only acknowledges ticks that they applied.
- After a player applies an update, whole or from packets, their world is exactly the server's at that tick. This doesn't rest on a checksum (`Connection`).
- An update or a packet that arrives as it was sent is never refused, so the newest whole update always brings a player up to date. Refused bytes in between, and other players, make no difference (`deliver_update`, `deliver_packet`).
- A group with 10 data packets needs any 10 different ones of its packets, and likewise for other sizes. Once every group of an update that's being gathered has enough, the player has that tick, unless they're already that far (`deliver_packet`).
- Another match's update is refused as `wrong_match`. So is its packet, or as `malformed` if its settings differ. Neither does any harm then or later, and nor do any other bytes that fail a packet's checks (`deliver_stray`, `deliver_stray_packet`, `deliver_packet_noise`).

**The server** is proved in core/history.stet, core/player.stet, proved/sending.stet and proved/matches.stet.
- An update never starts from a tick that the player hasn't acknowledged, or from an older one than an earlier update did (`baselines_are_confirmed_and_never_go_back`).
- It starts from their newest confirmed tick whenever the ring has that, and players with the same baseline share a buffer (`update_for`). That buffer has a header and then exactly the differences (`bytes_of`).
- No acknowledgment moves a player's confirmed tick backward. A newer one moves it forward, unless it's from before their first update or after their latest (`acknowledge`).
- For each older tick, the ring holds only the 16-byte rows that differ from the next (`History`).
- A History never gives bytes for another match's Update or Packets, and Updates of different matches are never equal (`update_stays_in_its_match`, `packets_stay_in_their_match`, `equal_updates_are_of_one_match`). `update_for` checks for another match's Player on every call, and panics (`player_stays_in_their_match`).
- When a room begins its next match, the ring has just the new world, nothing of the last match is left to send, and no memory is freed (`begin_match`).

**The server's packets** are proved in core/history_packets.stet, core/request.stet, core/layout.stet and proved/waiting.stet. The server keeps one full state's packets for everyone. The [reference](docs/reference.md#sharing-a-full-state) says when a player is *partway* through it, and when one is *stranded*.
- No packet is over the size (`packet_of`). An update has as few data packets and groups as it can, and each group has the share of spares, rounded up (`Layout`).
- A request gives all the packets of the differences from the player's confirmed tick, if the ring has it. Otherwise it gives their next ones of the kept full state, up to the budget, unless they sit it out. Its tick is always in the ring. On any one tick, players with the same baseline share their packets, and so do all who get a full state (`packets_for`).
- A request gives no packets exactly when its player is stranded, and the kept full state isn't the newest tick's and is the first that they've found since their differences (`withholds_only_from_stranded`). That counts nothing as sent, and any other request counts as sent at its packets' tick (`counts_as_sent`).
- Asking for a full state makes a new one in just three cases: none is kept, the kept one's tick has left the ring, or it's at least half the depth old and nobody was left partway through it on the four recorded ticks before (`replaces_full_state_when_due`). A player who has reached its last packet, or who sits it out, isn't left partway (`waits_only_for_partway`).
- A newcomer who's given part of a full state, and asks again within four recorded ticks, goes on from where they were if the ring still has its tick, whoever else asks in between (`newcomer_is_waited_for`).
- Take a player who has confirmed their last full state, is given differences from it, and confirms nothing more. If they're served once on every tick, they start on the newest tick's full state within twice the depth, whoever else asks (`stranded_player_gets_new_full_state`).

**The player's side** is proved in core/replica.stet, for any bytes at all.
- An update is applied exactly when it has the Replica's match id, it's newer than the world, its baseline is held, it's well formed and its checksum matches. The older states stay as they were, and the oldest is only dropped to keep to the depth (`apply`).
- Whatever is refused or late, or doesn't finish an update, leaves the world and every older state as they were. A packet only displaces an update that's older than its own (`apply`, `receive`).

**On both sides,** `begin_match`, `record`, `update_for`, `bytes_of`, `packets_for`, `packet_of`, `acknowledge`, `apply` and `receive` never allocate, and the room that was set aside is always enough. They only panic on the mistakes that the reference lists, and `apply` and `receive` always end. Those are their own claims, along with `built_update_can_be_read` and `given_packet_can_be_read`.

## What is only tested
- A player on a poor link joins in time, with the benchmark's settings. It isn't proved that packets ever bring a player a world, since that depends on their link, and the advice on other settings is just arithmetic.
- Other players can't stop a player from catching up, if that player is served on every tick, and their link lets them catch up from a new full state.
- Several players who come, go and acknowledge each get the right packets through a whole match, and start each new full state at packet 0.
- A Replica gathers the newest full state and the three newest differences.
- A packet with a flipped bit or a lost end is refused, and an update's checksum covers its match id.
- A Replica that's shallower than its server, and a player who confirms a tick that they don't have, catch up again with the right world.
- `bytes_of` and `packet_of` panic on what's from before the last `record`.
- A later match sends the same bytes as it would from a new History, and rooms that play the same matches again take about the same memory.
- `stored_bytes` gives the right count, and a quiet game uses little of the memory that it set aside. Nothing is proved about time, or about how much of that memory the system has to supply.
- The wire format doesn't change by accident. The proofs have their own statement of it, in core/format.stet and core/difference.stet, but share the headers' layouts with the code.
- The built program, with its vector instructions, does what the source says. The scripts in test/ play matches with worlds of up to 1 MiB, and send one of 16 MiB as packets.

The tests also compare the ring, the encoder, the decoder and the Replica with plain versions, and the whole package with models. The five lookup tables aren't proved, but every build checks all of their entries, and the proofs go on from there.

## Limits
- **The checksums catch accidents, and not forgery,** so authenticate packets in your transport. A forged update can give a player a wrong world, and so can about one in four billion damaged ones. A damaged packet that gets past its own checksum can spoil or displace an update that's being gathered, and the update's checksum is then what protects the world.
- **One pattern of damage to four bytes gets past a whole update's checksum.** It's the XOR of four adjacent values in a row with `af 2d a4 fc`, and it gives the player a wrong world.
- **A link that delays packets unevenly loses ticks,** since only three differences are gathered at once. In the benchmark's match, with each packet 0 to 3 ticks late, a player applied differences on 2,981 of 3,000 ticks. With 0 to 5, it was about 280.
- **A player may never join if the settings don't suit their link,** or if it loses [evenly spaced packets](docs/settings.md#evenly-spaced-loss). One [change that's too large for their link](docs/settings.md#a-change-thats-too-large-for-a-link) freezes them for a little longer than the depth.
- **Matches are only told apart by their ids.** Never use an id twice, and [drop another match's acknowledgments](docs/reference.md#match-ids) yourself. An `Update` or `Packets` has to go to the History that returned it, in the same match. Another with the same id and tick may give the wrong bytes or panic, and their Updates can be equal though their bytes differ.
- **A server that makes a new History for each match can take 15 times the memory,** so have each room [keep its History](docs/reference.md#the-next-match). `History.new` and `Replica.new` can run out of memory, or panic at a size that no machine has.
