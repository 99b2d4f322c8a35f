#!/bin/sh
# Has players join with a budget of 40. Whenever they arrive, it takes one round of 15 ticks, and 3
# more on the way.
set -e
stet build bench/join.stet -o tmp/join_one_round > /dev/null
for seed in 1 2 3; do tmp/join_one_round $seed 40 18; done
