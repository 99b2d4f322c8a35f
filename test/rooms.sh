#!/bin/sh
# Has rooms play one match after another, through the built program, which checks its peak memory.
set -e
stet build bench/rooms.stet -o tmp/rooms > /dev/null
tmp/rooms quiet 100000 120
tmp/rooms packets 100000 160
tmp/rooms quiet 262144 240
for seed in 1 2 3; do tmp/rooms drawn $seed; done
