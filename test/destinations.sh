#!/bin/sh
# Sends the picture and the story to every pair of files on a real disk, under all their names. If the
# two are one file, the run is refused and changes nothing. Otherwise it exits 0, says nothing, and
# leaves each whole where it was sent.
#
# Run it by `stet test --thorough --scripts`. Without --thorough it gets a development build, which
# warns whenever it saves over a hard link, and that counts here as a complaint.
set -eu

"$PROGRAM" --seed 8 --picture evening.svg --out story.txt
"$PROGRAM" --seed 8 | cmp - story.txt

# There are three files. Standard output goes to the end of x, y is another, and new isn't there yet.
files="x y new"
mkdir folder
ln -s . here
ln -s /dev/stdout to_stdout
for file in $files; do
  ln -s "$file" "link_$file"
  ln -s "link_$file" "longer_$file"
done

names_of() {
  echo "$1 ./$1 $PWD/$1 folder/../$1 here/$1 link_$1 longer_$1"
  if [ "$1" != new ]; then echo "hard_$1"; fi
  if [ "$1" = x ]; then echo "to_stdout /dev/stdout /dev/fd/1 /proc/self/fd/1"; fi
}

# holder NAME FILE: where a save to that name of the file ends up. A hard link gets a file of its own.
holder() { if [ "$1" = "hard_$2" ]; then echo "$1"; else echo "$2"; fi; }

# fault WHAT OPTION...
fault() {
  what=$1
  shift
  echo "$* >> x: $what" | cat - error.txt | tee -a faults.txt
}

# run CONTENTS OPTION...: puts the contents in x and y, runs the program, and prints its exit code.
run() {
  printf %s "$1" | tee x > y
  shift
  rm -f new
  ln -f x hard_x
  ln -f y hard_y
  code=0
  "$PROGRAM" --seed 8 "$@" >> x 2> error.txt || code=$?
  echo "$code"
}

# refused MESSAGE OPTION...
refused() {
  message=$1
  shift
  [ "$(run old "$@")" -eq 2 ] && [ "$(cat error.txt)" = "durian: $message (see --help)" ] ||
    fault "it wasn't refused" "$@"
  [ "$(cat x y)" = oldold ] && [ ! -e new ] || fault "a file was changed" "$@"
}

# delivered PICTURE_FILE STORY_FILE OPTION...
delivered() {
  saved_picture=$1 saved_story=$2
  shift 2
  [ "$(run "" "$@")" -eq 0 ] && [ ! -s error.txt ] || fault "it complained" "$@"
  cmp -s evening.svg "$saved_picture" || fault "the picture is lost" "$@"
  cmp -s story.txt "$saved_story" || fault "the story is lost" "$@"
}

# try_every_story NAME FILE: sends the picture to that name of the file, and the story everywhere.
try_every_story() {
  if [ "$2" = x ]; then
    refused "--picture names the file that the story is printed to" --picture "$1"
  else
    delivered "$(holder "$1" "$2")" x --picture "$1"
  fi

  for story_file in $files; do
    for out in $(names_of "$story_file"); do
      if [ "$story_file" = "$2" ]; then
        refused "--picture and --out name the same file" --picture "$1" --out "$out"
      else
        delivered "$(holder "$1" "$2")" "$(holder "$out" "$story_file")" --picture "$1" --out "$out"
      fi
    done
  done
}

for file in $files; do
  for name in $(names_of "$file"); do try_every_story "$name" "$file"; done
done

# The same name in another folder is another file.
delivered new folder/new --picture link_new --out folder/new

# With `>` in place of `>>`, the story can be printed to another file, or nothing to the picture's.
for out in "> y" "--out y > x"; do
  rm -f x y
  sh -c "\"\$PROGRAM\" --seed 8 --picture x $out"
  cmp x evening.svg
  cmp y story.txt
done

# This is the limit that README.md gives: by a link to standard output, the picture is added to the end.
[ "$(run old --picture link_x --out y)" -eq 0 ]
printf old | cat - evening.svg | cmp - x

# A pipe is one file too, and a file that has lost its name is no longer the picture's.
"$PROGRAM" --seed 8 --picture y | cmp - story.txt
[ "$("$PROGRAM" --seed 8 --picture /dev/stdout 2> error.txt || echo $?)" = 2 ] ||
  { echo "the picture and the story went down one pipe"; exit 1; }
exec 3> y 4< y
rm y
"$PROGRAM" --seed 8 --picture y >&3
cmp - story.txt <&4
cmp y evening.svg

[ ! -e faults.txt ]
