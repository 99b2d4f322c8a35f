# Notes

## Open questions about the spec
- **What is a world state?** SPEC.md doesn't say. Here it's a block of bytes whose size never changes, and every player sees all of it.
- **Who cuts an update into packets?** Here the game's transport does. An update is one message, which is applied whole or not at all.
- **Must a damaged update always be refused?** Here it's refused if it's malformed or its 32-bit checksum is wrong. So rule 7 has one exception: a forged update, or a very rare damaged one, can give a wrong world. It still can't crash the game.
- **Should an update say which match it's from?** Here it doesn't, and the game has to keep matches apart. If a full state from tick 5000 of the last match reaches a new Replica, it's applied, and the new match is ignored until tick 5001. Nor does a History notice an Update from another room at the same tick. A match id, given to `History.new` and `Replica.new`, would catch both.
- **Should a Replica that's shallower than the server be refused outright?** Here it works until a round trip is longer than its depth, and then refuses some updates as `missing_baseline`. To notice at once, updates would have to carry the server's depth.
- **Should an acknowledgment be checked against the very ticks that were sent?** Here any tick between the player's first update and their latest is believed. A player who confirms one that they don't have can't apply updates until it falls off the ring, and nobody else is affected. An exact check needs a list for each player.
- **Must a tick's page list point at whole pages?** Here only the newest tick's are whole. An older tick's list says which pages it shares with the next tick, and for the others it keeps just the rows that differ.

## Rules that must always hold
1. After I apply an update, my world is the server's world at that tick, byte for byte.
2. The server never sends me differences from a tick that I haven't confirmed.
3. A late or repeated acknowledgment never moves my starting point backward.
4. I get differences from the newest tick that I confirmed for as long as the ring has it, and a full state when it doesn't. So I can always catch up.
5. However badly players lag, the server's memory stays within what it set aside at the start.
6. A page that didn't change is stored once, and players with the same starting point are sent the same buffer.
7. A late, repeated or damaged update never crashes my game or spoils the world that I have.

## Other rules
- The depth counts recorded ticks, including the newest, and not tick numbers. It's at least 2.
- An Update is only good for the History that returned it.
- Ticks are never negative, and don't wrap around.
- A full state is sent as differences from all zeros, so unused parts of a world cost nothing.
- A player who has confirmed the newest tick gets an update with no differences, which their Replica ignores as a repeat.
