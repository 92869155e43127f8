#!/bin/sh
# Tries --picture and --out on a real disk, where one file can have several names.
set -eu

refused() {
  code=0
  "$PROGRAM" --seed 8 --picture "$1" --out "$2" > printed.txt 2> error.txt || code=$?
  [ "$code" -eq 2 ] && [ ! -s printed.txt ] && grep -q -e --picture error.txt ||
    { echo "$1 and $2 weren't refused as one file"; exit 1; }
}

echo old > old
mkdir folder
ln old hard_link
ln -s old link
ln -s new dangling
ln -s dangling longer
ln -s . here

for name in ./old "$PWD/old" folder/../old hard_link link here/old; do
  refused old "$name"
  refused "$name" old
done

for name in ./new "$PWD/new" folder/../new dangling longer here/new; do
  refused new "$name"
  refused "$name" new
done

[ "$(cat old)" = old ]
[ ! -e new ]

# The same name in another folder is another file, and a link to elsewhere is followed.
"$PROGRAM" --seed 8 --picture dangling --out folder/new
grep -q '^<svg ' new
"$PROGRAM" --seed 8 | cmp - folder/new

# Nor may the story be printed to the picture's file.
"$PROGRAM" --seed 8 --picture evening.svg --out story.txt
echo old > x
ln -s x to_x
for name in x to_x; do
  code=0
  "$PROGRAM" --seed 8 --picture "$name" >> x 2> error.txt || code=$?
  [ "$code" -eq 2 ] && [ "$(cat x)" = old ] && grep -q -e --picture error.txt ||
    { echo "--picture $name >> x wasn't refused"; exit 1; }
done

for out in "> y" "--out y > x"; do
  rm -f x y
  sh -c "\"\$PROGRAM\" --seed 8 --picture x $out"
  cmp x evening.svg
  cmp y story.txt
done
