#!/bin/sh
# Has players join with a budget of 30, so that a round takes more than half the depth.
set -e
stet build bench/join.stet -o tmp/join_long_round > /dev/null
for seed in 1 2 3; do tmp/join_long_round $seed 30; done
