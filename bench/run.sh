#!/bin/sh
# Times the server, with whole updates and with packets, and then each watched player, with the peak
# memory of each. Run it as
#   stet build bench/main.stet -o tmp/bench && bench/run.sh tmp/bench [OPTIONS]
set -e
program=$1
shift

measure() { env time -f 'peak %M KiB' "$program" "$@" 2>&1 | paste -s -; }

measure server "$@"
measure packets "$@"
for player in 0 1 2 3 4 5 6 7 8 9; do
  "$program" feed $player "$@" | measure player "$@"
done
