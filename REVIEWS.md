# Reviews

## 2027-01-08, at d50ad0b
One bug, in catching up. Within a match I saw no wrong world, and no panic on any bytes.

**Tried,** from a separate project that added the package, with built programs:
- 2,000 random matches of four players, mixing whole updates and packets that were lost, repeated, reordered or damaged. Worlds had 0 to 200,003 bytes, at the edges of rows, pages and blocks, and were also zeroed, rewritten and put back. Depths were 2 to 70, ticks went up to 2^63 − 1, and ids, budgets and packet settings went to their limits. All 370,954 applied updates gave the server's world, and nothing sound was refused.
- A world of 64 MiB, and depths up to 20,000. The worlds were right, and nothing was unduly slow.
- README.md's examples, its loss figures and its table of joining times. I didn't measure memory.
- About 900 pairings of two joining players, with different budgets, round trips and arrival ticks, and the gaps that README.md and NOTES.md name.

### Bug: other players can stop a player from ever catching up
**Input.** Settings are the defaults, and the depth is 32. A world of 100,000 bytes starts at tick 1 as all ones. Each later tick `t` sets the 2,000 bytes from `2000 * (t % 50)` to `2 + t % 251`.
- Player A is served on every tick from 12, with a budget of 25. Their link carries the first 25 packets of each tick, with no other loss and no delay. They acknowledge each tick as they apply it.
- Player B is served just before A on every tick from 1, with a budget of 6, and never acknowledges. A new B on ticks 1, 21, 41 and so on has the same effect.

**Right answer.** A catches up. NOTES.md's rule 4 says "I can always catch up" with settings that suit my link, and "Other players can't prevent it." A's settings do suit it: without B, A has the newest tick at tick 16, and on every tick after that. With B, the code from before the last ticket (ff35a92) gets A there at tick 37.

**What it did.** In 3,000 ticks, A applied 150 full states and no differences, and never had the newest tick. Nothing was refused. It repeats every 20 ticks: at tick 2953 A starts on tick 2941's full state, ticks 2957 to 2972 bring differences of 39 to 75 packets, and at 2973 A starts on tick 2961's.

README.md does warn that a link has to carry the first differences, which can cover almost the whole depth, and A catches up on a link of 75. But on the link of 25, it's B alone who decides whether A ever plays.

It shows in the benchmark's match too, with 5% loss. A has a budget and a link of 55, a round trip of 6, and arrives at tick 8. B has a budget and a link of 30 from tick 1, loses nothing else, and acknowledges 14 ticks late. In one run A first applied differences at tick 1,060, against 26 without B, and 35 before the last ticket. I didn't see it last on the benchmark's own links of 100.

### For the owner to decide
These are as the tickets, README.md or NOTES.md have them, but could hurt a player. All use the world above, and a lone player with no loss.
1. **A player who's served on every other tick isn't waited for.** With a budget of 10 they had no world after 3,000 ticks, though a round takes only 24 of the ring's 32. At the same rate, 5 on every tick, they have one at tick 20. A game that records 60 ticks a second and sends 30 would meet this.
2. **A player who needs more than the depth for a full state never gets a world,** and neither side is told. That's NOTES.md's open question, which I saw with a budget of 3.
3. **One packet from an earlier match with the same id shuts a player out.** A new Replica got just packet 0 of that match's full state for tick 5000. It then had no world through 3,000 ticks of its own match, and refused nothing.
4. **Another History with the same id and tick gives the wrong bytes** for an Update or Packets, with no panic.
5. **An acknowledgment of a tick that the player lacks is believed,** as another match's may be. One at tick 100 had their next 31 updates refused, and they then needed a full state.

## 2027-01-08, second review, at ae337a3
One more bug, in memory. The code is the same as in the review above, so that one's bug is still open.

**Tried,** where that review didn't look, from a separate project with built programs:
- Memory: the reserves, the benchmark's peaks, a match of 200,000 ticks, many rooms, and one match after another. For a single match, the reserves and the benchmark's peaks are as README.md says.
- 3,000 short matches with about 710,000 damaged whole updates, and 209,000 forged packets whose own checksums were right. They also had shallower Replicas, Replicas of the wrong size, packets given to `apply` and updates to `receive`, a Replica that fed a second History, and a plain count of `stored_bytes`. There was no panic, wrong world or wrong count.
- The first 300 of those in a development build, without AVX-512, as Wasm and as JavaScript. The CRC of all that was sent was the same in each. I couldn't run an ARM build.
- A sparse world of just over 4 GiB, and the least depth that README.md advises. Both worked.
- Links with uneven delay or evenly spaced loss, and a sudden large change to the world.

### Bug: after a few matches, a server takes up its whole reserve
**Input.** A server has 100 rooms, each with one player, a depth of 32 and no packets. A world of 100,000 bytes starts as all ones, and each tick sets its first byte to the tick's number. The player gets `update_for` and acknowledges it on every tick. The rooms take turns to play a match of 100 ticks. For its next match, a room drops its History and makes a new one, so there are never more than 100.

**Right answer.** The third round of matches takes about as much memory as the first, since it does the same work. README.md says of the reserve that "The system only supplies the part that gets used", and has a game make a History for each match. Each ring's `stored_bytes()` is just 116,224.

**What it did.** It took 15 times as much, which is the whole reserve. These are the process's peak resident sizes on x86-64 Linux, in MiB:

| Rooms | After one match each | Two | Three |
|-|-:|-:|-:|
| As above | 60 | 483 | 907 |
| Also given the default packet settings | 80 | 1,013 | 1,397 |
| With worlds of 256 KiB | 117 | 1,081 | 2,041 |
| With worlds of 1 MiB | 270 | 527 | 761 |

A release build does the same, and one match of 300 ticks each takes only 61 MiB. It isn't a leak: it had grown at most 3% more after 30 matches, so NOTES.md's rule 5 holds. I count it because a server that's sized by README.md, or by measuring its first matches, would run out of memory later.

### For the owner to decide
These are as the tickets or NOTES.md have them, but could hurt a player. The first three use the benchmark's match for 3,000 ticks, with the default settings and a depth of 32. A lone player has a budget and a link of 100, a round trip of 6 and no loss, unless given.
1. **Evenly spaced loss can keep a player out for good,** though it's well within README.md's advice on spares. With a budget of 40 or 30, a player who lost every 40th packet (2.5%) never got a world. Nor did one who lost every 16th, 20th, 24th or 32nd. Losing every 19th, they had one by tick 21, and with a budget of 100 they all did by tick 13. Packets are dealt to the 8 groups in turn, so such losses fall on just one or two.
2. **A link that loses nothing, but delays packets unevenly, loses most ticks.** With each packet 0 to 3 ticks late at random, the player applied 2,981 differences. With 0 to 4 it was 1,229, and with 0 to 5 it was 279, with freezes of up to 31 ticks. Only three differences are gathered at once, and README.md's advice on settings doesn't mention uneven delay. At 0 to 4, a deeper ring didn't help, and 100% spares on an unlimited link did.
3. **One change that's too large for a link freezes its player for the whole depth.** After 100,000 bytes changed at once, at tick 500, the player had no new world for 37 ticks. At a depth of 128 it was 133, so README.md's advice to use a deeper ring makes this worse.
4. **One pattern of damage to four bytes gets past a whole update's checksum.** XOR four adjacent values in a row with `af 2d a4 fc`, such as bytes 35 to 38 of a full state whose world starts with 16 ones. All of 1,000 such updates, with random worlds and ids, were applied and gave a wrong world. That's within rule 7's exception, and very unlikely by accident, but a plain CRC-32C catches all damage that short.
