#!/bin/sh
# Checks the figures in docs/settings.md for difficult links, and that its advice works.
set -e
stet build bench/limits.stet -o tmp/limits > /dev/null
tmp/limits > tmp/limits.txt
diff - tmp/limits.txt <<END
one in 32 lost: no world
with a budget of 100: a world at tick 11, and a longest gap of 6
in a random order: a world at tick 17, and a longest gap of 6
one in 40 lost: a world at tick 21, and a longest gap of 6
with a budget of 100: a world at tick 10, and a longest gap of 6
in a random order: a world at tick 17, and a longest gap of 6
a large change: a world at tick 8, and a longest gap of 37
at a depth of 128: a world at tick 8, and a longest gap of 133
with a new Player: a world at tick 8, and a longest gap of 26
0 to 3 ticks late: 2983 worlds
0 to 4 ticks late: 1251 worlds
0 to 5 ticks late: 371 worlds
END
