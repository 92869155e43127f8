#!/bin/sh
# Sends the picture and the story to every pair of places, under all their names. If the two are one
# file, the run is refused and changes nothing. Otherwise it exits 0, with each whole where it was sent.
set -eu

"$PROGRAM" --seed 8 --picture evening.svg --out story.txt
ln -s . here
ln -s /dev/stdout to_stdout
for file in x y; do ln -s "$file" "link_$file"; done

# The output goes to the end of x, so each of these is a name for x.
names_of_x="x ./x $PWD/x here/x link_x hard_x to_stdout /dev/stdout /dev/fd/1 /proc/self/fd/1"
names_of_y="y ./y link_y"

faults=0
fault() { echo "--picture $picture $out >> x: exit $code, and $1"; faults=$((faults + 1)); }

# Runs it, after putting $1 in both files.
run() {
  printf %s "$1" | tee x > y
  ln -f x hard_x
  code=0
  "$PROGRAM" --seed 8 --picture "$picture" $out >> x 2> error.txt || code=$?
}

refused() {
  run old
  [ "$code" -eq 2 ] && grep -q -e --picture error.txt || fault "it wasn't refused"
  [ "$(cat x y)" = oldold ] || fault "a file was changed"
}

# $1 and $2 are where the picture and the story should be. A save gives a hard link a file of its own.
delivered() {
  run ""
  [ "$code" -eq 0 ] && [ ! -s error.txt ] || fault "it complained"
  cmp -s evening.svg "$1" || fault "the picture is lost"
  cmp -s story.txt "$2" || fault "the story is lost"
}

holder() { if [ "$1" = hard_x ]; then echo hard_x; else echo x; fi; }

for picture in $names_of_x; do
  out="" && refused
  for name in $names_of_x; do out="--out $name" && refused; done
  for name in $names_of_y; do out="--out $name" && delivered "$(holder "$picture")" y; done
done

for picture in $names_of_y; do
  out="" && delivered y x
  for name in $names_of_x; do out="--out $name" && delivered y "$(holder "$name")"; done
  for name in $names_of_y; do out="--out $name" && refused; done
done

# A pipe is one file too, and a file that has lost its name is no longer the picture's.
"$PROGRAM" --seed 8 --picture y | cmp - story.txt
[ "$("$PROGRAM" --seed 8 --picture /dev/stdout 2> error.txt || echo $?)" = 2 ] ||
  { echo "the picture and the story went down one pipe"; exit 1; }
exec 3> y 4< y
rm y
"$PROGRAM" --seed 8 --picture y >&3
cmp - story.txt <&4
cmp y evening.svg

[ "$faults" -eq 0 ]
