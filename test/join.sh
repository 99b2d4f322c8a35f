#!/bin/sh
# Has players join a full-size match by packets, through the built program, which checks their worlds
# and how many ticks they get.
set -e
stet build bench/join.stet -o tmp/join > /dev/null
for seed in 1 2 3; do
  tmp/join $seed

  # Whenever they arrive, it takes one round of 15 ticks, and 3 more on the way.
  tmp/join $seed 40 18

  # A round takes more than half the depth.
  tmp/join $seed 30
done
