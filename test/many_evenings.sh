#!/bin/sh
# Writes a thousand stories with the built program, and checks that each reaches its ending.
set -eu

seed=0
while [ "$seed" -lt 1000 ]; do
  "$PROGRAM" --seed "$seed" > story.txt
  tr '\n' ' ' < story.txt > line.txt
  grep -q 'had known since .*, four floors below.*\* For .*which was plenty for two' line.txt ||
    { echo "seed $seed doesn't end as it should"; exit 1; }
  seed=$((seed + 1))
done
