#!/bin/sh
# Has rooms play one match after another, through the built program, which checks its peak memory.
set -e
stet build bench/rooms.stet -o tmp/rooms > /dev/null
tmp/rooms 100000 120
tmp/rooms 100000 160 packets
tmp/rooms 262144 240
