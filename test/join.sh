#!/bin/sh
# Has players join a full-size match by packets, through the built program, which checks their worlds
# and how many ticks they get.
set -e
stet build bench/join.stet -o tmp/join > /dev/null
for seed in 1 2 3; do tmp/join $seed; done
