# Choosing the spares, budget and depth
If these don't suit a player's link, that player may never join. The [reference](reference.md#sharing-a-full-state) says when a full state is replaced, and who is waited for.
- **Spares:** about four times the loss that you expect, [if it's random](#evenly-spaced-loss). With 5% lost at random and 20% spares, an update of 30 data packets is lost 0.2% of the time, and a full group of 64 only 0.003%. The worst case is 5 data packets, with their one spare, at 3%. With 10% spares it would be 10%, and with 10% lost, 35% spares keep it under 3%.
- **Serve a joining player on at least every fourth recorded tick,** or they aren't waited for.
- **Budget:** one *round* of a full state takes `packets.count()` ÷ `budget` requests, rounded up. That's as many ticks if you ask on every tick, and twice as many on every other. Only a player's first round is waited for, so the spares have to cover their loss. Keep the budget within what their link carries in a tick, since the excess is lost in long runs, which spares can't make up.
- **Depth:** at least a round plus the longest round trip, in ticks, since a full state has to still be in the ring when its acknowledgment arrives. That's enough for a player who starts on a new full state. Aim for twice that, so that one who finds it half the depth old is in time too. While others keep it waiting, a newcomer may find it older still. Anyone who's too late for one full state starts again on the next. If the budget that you need is too much for the link, use a deeper ring, though that [has a cost](#a-change-thats-too-large-for-a-link).
- **Differences ignore the budget.** A player's first ones cover their round and their round trip, plus the full state's age when they began. That can be almost the whole depth, and their link has to carry that many packets in a tick. If it only carries those from a new full state, other players can delay them by up to twice the depth, but can't stop them.
- **A player who isn't served on every tick needs a link that allows for a slightly older full state,** since another's request may have had it made between two of theirs. On every fourth tick, that's up to three ticks older.

In the benchmark's match a full state is about 600 packets with its spares. bench/join.stet has six players arrive during its first 16 ticks, with a depth of 32, a round trip of 6 ticks, 5% loss and links that carry 100 packets a tick.

| Budget | A round | They have a world in | Of the next 3,000 ticks, they apply |
|-:|-:|-|-|
| 100 | 6 or 7 ticks | 8 ticks | over 99% |
| 40 | about 15 | 16 or 17 | over 99% |
| 30 | about 20 | 20 to 22, or 38 for the last, who has to start again | over 98% |

## Evenly spaced loss
Packets are dealt to their groups in turn. So if a link loses every nth packet, and n shares a large factor with the number of groups, the losses all fall on one or two groups, whose spares can't make them up. That can keep a player out for good, though they lose far less than the advice above allows.

In the benchmark's match a full state has 8 groups. With 20% spares, a lone player first has a world at these ticks (bench/limits.stet):

| They lose every | Budget of 40 | Budget of 100 | Budget of 40, in a random order |
|-|-|-|-|
| 32nd packet | never, in 3,000 ticks | 11 | 17 |
| 40th packet | 21, in their second round | 10 | 17 |

So send each request's packets in a random order, which `packet_of` allows. Or raise the budget until two rounds fit in half the depth, so that the second can bring what the first lost.

## A change that's too large for a link
A player gets differences for as long as the ring has the tick that they confirmed. If one change makes those more than their link carries in a tick, they can't finish any. They're frozen until that tick leaves the ring, and then need a full state. So **a deeper ring makes the freeze longer.** In the benchmark's match, after 100,000 bytes change at once, a player whose link carries 100 packets a tick has no new world for 37 ticks. At a depth of 128, it's 133.

So keep the ring no deeper than your players need, and spread a large change over enough ticks that a round trip's share of it fits their links. You can also step in when a player's differences stay too large, which `packets.size` and `packets.baseline` show:
- Send them a whole update, over a reliable channel.
- Or replace their Player with a new one, and let them keep their Replica. They then start on a full state at once, within their budget. Doing that when their baseline is 20 ticks old cuts the 133 ticks to 26.

## Uneven delay
A Replica only gathers three differences at once. So if a link delays packets unevenly, newer updates push an older one out before enough of it has arrived, even though nothing is lost. In the benchmark's match, with each packet 0 to 3 ticks late, a player applied differences on 2,981 of 3,000 ticks. With 0 to 4 it was about 1,230, and with 0 to 5 it was about 280. At 0 to 4, a deeper ring didn't help, but 100% spares did, on a link that could carry them.

bench/limits.stet plays the same links with other random delays. It counts full states as well, and gets 2,983, 1,251 and 371 worlds.
