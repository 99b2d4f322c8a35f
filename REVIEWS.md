# Reviews

## 2027-01-08, at d50ad0b
One bug, in catching up. Within a match I saw no wrong world, and no panic on any bytes.

**Tried,** from a separate project that added the package, with built programs:
- 2,000 random matches of four players, mixing whole updates and packets that were lost, repeated, reordered or damaged. Worlds had 0 to 200,003 bytes, at the edges of rows, pages and blocks, and were also zeroed, rewritten and put back. Depths were 2 to 70, ticks went up to 2^63 − 1, and ids, budgets and packet settings went to their limits. All 370,954 applied updates gave the server's world, and nothing sound was refused.
- A world of 64 MiB, and depths up to 20,000. The worlds were right, and nothing was unduly slow.
- README.md's examples, its loss figures and its table of joining times. I didn't measure memory.
- About 900 pairings of two joining players, with different budgets, round trips and arrival ticks, and the gaps that README.md and NOTES.md name.

### Bug: other players can stop a player from ever catching up
**Input.** Settings are the defaults, and the depth is 32. A world of 100,000 bytes starts at tick 1 as all ones. Each later tick `t` sets the 2,000 bytes from `2000 * (t % 50)` to `2 + t % 251`.
- Player A is served on every tick from 12, with a budget of 25. Their link carries the first 25 packets of each tick, with no other loss and no delay. They acknowledge each tick as they apply it.
- Player B is served just before A on every tick from 1, with a budget of 6, and never acknowledges. A new B on ticks 1, 21, 41 and so on has the same effect.

**Right answer.** A catches up. NOTES.md's rule 4 says "I can always catch up" with settings that suit my link, and "Other players can't prevent it." A's settings do suit it: without B, A has the newest tick at tick 16, and on every tick after that. With B, the code from before the last ticket (ff35a92) gets A there at tick 37.

**What it did.** In 3,000 ticks, A applied 150 full states and no differences, and never had the newest tick. Nothing was refused. It repeats every 20 ticks: at tick 2953 A starts on tick 2941's full state, ticks 2957 to 2972 bring differences of 39 to 75 packets, and at 2973 A starts on tick 2961's.

README.md does warn that a link has to carry the first differences, which can cover almost the whole depth, and A catches up on a link of 75. But on the link of 25, it's B alone who decides whether A ever plays.

It shows in the benchmark's match too, with 5% loss. A has a budget and a link of 55, a round trip of 6, and arrives at tick 8. B has a budget and a link of 30 from tick 1, loses nothing else, and acknowledges 14 ticks late. In one run A first applied differences at tick 1,060, against 26 without B, and 35 before the last ticket. I didn't see it last on the benchmark's own links of 100.

### For the owner to decide
These are as the tickets, README.md or NOTES.md have them, but could hurt a player. All use the world above, and a lone player with no loss.
1. **A player who's served on every other tick isn't waited for.** With a budget of 10 they had no world after 3,000 ticks, though a round takes only 24 of the ring's 32. At the same rate, 5 on every tick, they have one at tick 20. A game that records 60 ticks a second and sends 30 would meet this.
2. **A player who needs more than the depth for a full state never gets a world,** and neither side is told. That's NOTES.md's open question, which I saw with a budget of 3.
3. **One packet from an earlier match with the same id shuts a player out.** A new Replica got just packet 0 of that match's full state for tick 5000. It then had no world through 3,000 ticks of its own match, and refused nothing.
4. **Another History with the same id and tick gives the wrong bytes** for an Update or Packets, with no panic.
5. **An acknowledgment of a tick that the player lacks is believed,** as another match's may be. One at tick 100 had their next 31 updates refused, and they then needed a full state.
