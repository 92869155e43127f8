#!/bin/sh
# Writes a thousand stories with the built program, and checks that each reaches its ending. Every
# tenth is drawn too, which mustn't change a word of it.
set -eu

seed=0
while [ "$seed" -lt 1000 ]; do
  "$PROGRAM" --seed "$seed" > story.txt
  tr '\n' ' ' < story.txt > line.txt
  grep -q 'had known since .*, four floors below.*\* For .*which was plenty for two' line.txt ||
    { echo "seed $seed doesn't end as it should"; exit 1; }
  if [ $((seed % 10)) -eq 0 ]; then
    "$PROGRAM" --seed "$seed" --picture evening.svg | cmp - story.txt
    grep -q "seed $seed</text>" evening.svg
  fi
  seed=$((seed + 1))
done
