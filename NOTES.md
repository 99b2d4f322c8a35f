# Notes

## Open questions
None.

## Rules that must always hold
1. After I apply an update, my world is the server's world at that tick, byte for byte. It's the same once enough of an update that I'm gathering has arrived, whichever packets were lost.
2. The server never sends me differences from a tick that I haven't confirmed in this match.
3. A late or repeated acknowledgment never moves my starting point backward.
4. I get differences from the newest tick that I confirmed for as long as the ring has it, and a full state when it doesn't, though if I'm stranded I may sit one's packets out. So I can always catch up, though with packets that takes a budget, spares and a depth that suit my link. If I'm served on every tick, and my link lets me catch up from a new full state, other players can delay me but can't stop me.
5. However badly players lag, and however many packets are lost, both sides stay within the memory that they set aside at the start. A server that plays the same matches again and again needs about as much as it did the first time, if each room begins its next match in the last one's History.
6. A page that didn't change is stored once. On any one tick, players with the same starting point share the same buffer or the same packets, and so do all who are given a full state.
7. No unfinished update, and no late, repeated or damaged update or packet, changes my world or crashes my game. The exception is one that's well formed and has the right 32-bit checksum, because it was forged or by a very rare accident. That can give me a wrong world, but still can't crash my game.
8. Another match's update or packet never changes my world, crashes my game or stops me applying my own match's updates, and a History never gives bytes for another match's Update or Packets.
9. A player who has stopped asking, or who's only going round again, makes a full state's replacement wait for no more than four recorded ticks.

Rules 2 and 8 count on the game to give matches different ids, and to drop another match's acknowledgments.

## Other rules
README.md and its pages in docs/ give the rest.
- An update is applied whole or not at all, whether it comes as one message or as packets.
- Any acknowledgment between a player's first update and their latest is believed, since a false one only delays that player.
- The depth counts recorded ticks, including the newest, and not tick numbers. It's at least 2.
- Ticks are never negative, and don't wrap around.
- A player who has confirmed the newest tick gets an update with no differences, which their Replica ignores as a repeat.
- The id is compared before the checksum, so an update whose id was damaged is refused as `wrong_match`, with the damaged id. A packet's checksum and settings come first, so such a packet is `malformed`, as is another match's that was made with other settings.
- Packet `n` is in group `n` modulo the number of groups, whether it's data or a spare.
- Every packet of an update is as long as the first, except that the last data packet may be shorter.
- A packet is `malformed` if its update is too long for the Replica's world, or isn't as long as the one that's being gathered with the same tick and baseline.
- A full state's packets never take the place of differences that are being gathered, or the other way round. An update that fits in one packet needs one of the four places, like any other.
- Who is partway is counted afresh for each new full state. A request that left its player partway makes the replacement wait, even if a later request gave them the rest.
- The wait ends when the full state's tick leaves the ring, even for a lone player. So one who needs more than `depth` ticks for a full state never gets a world.
- A request that brings differences or a whole update leaves nobody partway, even a player who confirmed the full state before they'd been given all its spares.
- Only packets strand a player. One whose only full state came whole is never stranded, and a whole update doesn't end their sitting out.
- A player who's sitting out stops being stranded if they confirm a later tick than their last full state's, even one that the ring has lost. They then start on the kept full state.
- Differences as packets end a player's sitting out. If they're stranded again, they sit out afresh.
- The empty Packets of a player who's sitting out have that full state's `tick` and `count()`, and no `baseline`.
