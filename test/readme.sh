#!/bin/sh
# Runs each example in README.md, and checks that it prints the text that's shown after it.
set -e

block() { awk -v kind="$1" -v n="$2" '/^```/ { inside = $0 == "```" kind && ++seen == n; next } inside' README.md; }

mkdir -p tmp
for n in $(seq "$(grep -c '^```stet' README.md)"); do
  block stet "$n" | sed 's|^import game/|import |' > tmp/readme.stet
  stet run tmp/readme.stet > tmp/readme.txt
  block text "$n" | diff - tmp/readme.txt
done
