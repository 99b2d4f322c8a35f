# Notes

## Open questions
None.

## Rules that must always hold
1. After I apply an update, my world is the server's world at that tick, byte for byte.
2. The server never sends me differences from a tick that I haven't confirmed.
3. A late or repeated acknowledgment never moves my starting point backward.
4. I get differences from the newest tick that I confirmed for as long as the ring has it, and a full state when it doesn't, though if I'm stranded I may sit one's packets out. So I can always catch up, though with packets that takes a budget, spares and a depth that suit my link. If I'm served on every tick, and my link lets me catch up from a new full state, other players can delay me but can't stop me.
5. However badly players lag, the server's memory stays within what it set aside at the start.
6. A page that didn't change is stored once, and players with the same starting point are sent the same buffer, or the same packets.
7. A late, repeated or damaged update never crashes my game or spoils the world that I have. The exception is one that's well formed and has the right 32-bit checksum, because it was forged or by a very rare accident. That can give me a wrong world, but still can't crash my game.
8. An update from another match never changes my world, and never stops me applying my own match's updates.
9. A History never gives bytes for another match's Update, or differences from a tick that I confirmed in another match.
10. Once enough of an update that I'm gathering has arrived, I have exactly the server's world at that tick, whichever packets were lost.
11. No unfinished update, and no late, repeated, damaged or stray packet, changes my world or crashes my game. Rule 7's exception applies here too.
12. However many packets are lost, both sides stay within the memory that they set aside at the start.
13. Everyone who's given a full state's packets on the same tick shares the same ones.
14. A player who has stopped asking, or who's only going round again, makes a full state's replacement wait for no more than four recorded ticks.
15. A server that plays the same matches again and again needs about as much memory as it did the first time, if each room begins its next match in the last one's History.

Rules 8 and 9 cover packets too. They count on the game to give matches different ids, and to drop another match's acknowledgments.

## Other rules
- A world is a block of bytes whose size never changes, and every player sees all of it.
- An update is applied whole or not at all, whether it comes as one message or as packets.
- Only the newest tick's pages have to be whole. An older tick may keep only the rows that differ from the next.
- Stopping forged updates is the transport's job.
- A Replica may be shallower than its server. It refuses an update that it can't start from as `missing_baseline`, and never has a wrong world.
- Any acknowledgment between a player's first update and their latest is believed, since a false one only delays that player.
- The depth counts recorded ticks, including the newest, and not tick numbers. It's at least 2.
- An Update or Packets is only good for the History that returned it.
- Ticks are never negative, and don't wrap around.
- A full state is sent as differences from all zeros, so unused parts of a world cost nothing.
- A player who has confirmed the newest tick gets an update with no differences, which their Replica ignores as a repeat.
- The id is compared before the checksum, so an update whose id was damaged is refused as `wrong_match`, with the damaged id. A packet's checksum comes first, so such a packet is `malformed`.
- Packet `n` is in group `n` modulo the number of groups, whether it's data or a spare.
- Every packet of an update is as long as the first, except that the last data packet may be shorter.
- A packet is `malformed` if its update is too long for the Replica's world, or isn't as long as the one that's being gathered with the same tick and baseline.
- A full state's packets never take the place of differences that are being gathered, or the other way round.
- Another match's packet that was also made with other settings is `malformed`.
- An update that fits in one packet needs one of the four places, like any other.
- A request for a full state's packets leaves its player partway if they haven't yet been given all of them, spares included. Each new full state is counted afresh.
- A full state that's half the depth old isn't replaced while the ring has its tick, if a request on any of the four recorded ticks just before left its player partway through it. That's so even if a later request gave them the rest.
- The wait ends when the full state's tick leaves the ring, even for a lone player. So one who needs more than `depth` ticks for a full state never gets a world.
- A request that brings differences or a whole update leaves nobody partway, even a player who confirmed the full state before they'd been given all its spares.
- Only packets strand a player. One whose only full state came whole is never stranded, and a whole update doesn't end their sitting out.
- A player who's sitting out stops being stranded if they confirm a later tick than their last full state's, even one that the ring has lost. They then start on the kept full state.
- Differences as packets end a player's sitting out. If they're stranded again, they sit out afresh.
- The empty Packets of a player who's sitting out have that full state's `tick` and `count()`, and no `baseline`.
