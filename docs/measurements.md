# Memory and speed
The newest tick's 512-byte pages are stored whole. Each older tick is a page list, which shares the pages that didn't change with the tick after it. A page that did change still shares its other 16-byte rows. `history.stored_bytes()` counts each version of a page in full, so it's usually several times the room that they take.

A History reserves its worst case when it's made, about 2.6 × depth × the world's size at a depth of 32, and a Replica about half of that. Some of it is reserved in whole blocks of 64 KiB. With a 1 MiB world in which every byte changes on every tick, and 500 players at every lag, a server peaked at 83 MB. The encoder adds a 1 MiB table to the program. An update is at most 28 bytes, plus 590 for each page that differs.

Only a side that's given packet settings reserves room for packets. With the defaults, that's about 1.5 × depth × the world's size more for a History, and 5.5 × the world's size more for a Replica.

The system only supplies the part of a reserve that gets used, so long as it's fresh memory. Once a program has dropped a History, a Replica or another large list, a new one may get memory that has to be cleared, and then takes up its whole reserve. `begin_match` avoids that, and a room only grows when a match needs more than any before it. These are the peaks of 100 quiet rooms with one player each (bench/rooms.stet), in MiB:

| Worlds | One match each | 30, with `begin_match` | 30, each with a new History |
|-|-:|-:|-:|
| 100,000 bytes | 60 | 60 | 915 |
| The same, with packet settings | 80 | 80 | 1,431 |
| 256 KiB | 118 | 118 to 132 | 2,112 |

Over time the system may move some of it into huge pages, which adds a little. After 4,000 matches each, the last two rows took 117 and 134.

bench/ plays a minute's match with 500 players, a depth of 32 and a 1 MiB world, in which a tenth of the entities move on each tick. To run it, use `stet build bench/main.stet -o tmp/bench && bench/run.sh tmp/bench`. These are the best of several runs on one core of a shared Xeon, where others took up to twice as long. Memory is for the whole process, and varies with how the system uses huge pages.

| Who | Time | Peak memory |
|-|-:|-:|
| The server: `record`, the acknowledgments and all 500 updates | 0.7 ms a tick | 10 to 18 MB |
| The same without AVX-512 | 0.75 ms a tick | the same |
| A player with a round trip of 2 to 24 ticks: `apply`, and reading every entity | 0.045 to 0.085 ms | 5 to 7 MB |
| A player who only gets full states | 0.19 ms | 5 MB |

With packets for all 500 players, the server takes 1.0 ms a tick and 14 to 21 MB, or 4 ms if every entity moves. That's on an AMD EPYC, where the first row takes 0.5 ms. It includes `packet_of` for every packet, but not sending them.

On each tick, the first update that isn't a full state reads all the changes back to about the oldest baseline in use, and the others share that work. So the slowest player sets much of a tick's cost. If every byte of 1 MiB changes on every tick, one player who's 31 ticks behind takes 2.5 ms, and 500 at every lag take 12 ms.
