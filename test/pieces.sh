#!/bin/sh
# Asks the built program for new evenings with each number of pieces, and counts them in the picture.
set -eu

for pieces in $(seq 8 24); do
  for _ in 1 2 3 4 5; do
    "$PROGRAM" --pieces "$pieces" --picture evening.svg --out story.txt
    saucers=$(grep -o '<title>Saucer for ' evening.svg | wc -l)
    kept=$(grep -o '<use href="#piece" x=' evening.svg | wc -l)
    [ "$kept" -ge 2 ] && [ $((saucers + kept)) -eq "$pieces" ] ||
      { echo "$saucers saucers and $kept kept, of $pieces"; tail -n 1 story.txt; exit 1; }
  done
done
