#!/bin/sh
# Plays matches through the built program, which checks the players' worlds. The CRCs are of all
# the updates that are sent, so the wire format can't drift.
set -e
stet build bench/main.stet -o tmp/match > /dev/null

expect() {
  wanted="$1 updates applied, and the CRC of all that were sent is $2"
  shift 2
  found=$(tmp/match check "$@")
  [ "$found" = "$wanted" ] || { echo "$*: $found, and not $wanted"; exit 1; }
}

expect 3666 ef07a0c6 ticks=400
expect 2724 36cac674 ticks=300 noise=1048576
expect 29292 59446b5e ticks=3600 places=1 players=10
expect 8790 7654a1b5 ticks=1000 places=1037 players=40 depth=2
expect 2583 87c41ffa ticks=300 places=5003 players=40 depth=100 percent_moving=100
