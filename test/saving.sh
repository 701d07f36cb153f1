#!/bin/sh
# Changes real files and folders around a run, which a named pipe holds up meanwhile.
set -eu
. "$(dirname "$0")/helpers.sh"

printf '1:\n2: | a\n3: | b\n' > l.txt
"$PROGRAM" pack l.txt l.obj
echo 2 3 > roots
echo 3 > few-roots
"$PROGRAM" collect l.obj roots both.obj --map both.map > /dev/null
"$PROGRAM" collect l.obj few-roots one.obj --map one.map > /dev/null
mkfifo slow

# Starts a command that reads `slow`, and returns once it has begun to save the given file.
start() {
  saved=$1
  shift
  timeout 60 "$PROGRAM" "$@" > /dev/null &
  run=$!
  until ls -A "$(dirname "$saved")" | grep -q "^\.$(basename "$saved")\."; do
    kill -0 $run
    sleep 0.05
  done
}

# Gives that command its input, and returns its exit code.
finish() {
  timeout 60 sh -c "echo '$1' > slow"
  wait $run
}

# The folder has just this pair.
expect_pair() {
  cmp "$2.obj" "$1/o.obj"
  cmp "$2.map" "$1/o.map"
  test "$(ls -A "$1" | wc -l)" = 2
}

# A folder is rotated during a run, and another collection is saved under its old name.
mkdir today
start today/o.obj collect l.obj slow today/o.obj --map today/o.map
mv today yesterday
mkdir today
"$PROGRAM" collect l.obj roots today/o.obj --map today/o.map > /dev/null
finish 3
expect_pair yesterday one
expect_pair today both

# A link is turned to another collection's folder.
ln -s today current
start today/o.obj collect l.obj slow current/o.obj --map current/o.map
ln -sfn yesterday current
finish '2 3'
expect_pair today both
expect_pair yesterday one

# Only the map's folder is rotated, so a second run to the same names doesn't wait for its turn.
mkdir copies maps
start copies/o.obj collect l.obj slow copies/o.obj --map maps/o.map
mv maps old-maps
mkdir maps
"$PROGRAM" collect l.obj roots copies/o.obj --map maps/o.map > /dev/null
expect_exit 2 finish 3
cmp both.obj copies/o.obj
cmp both.map maps/o.map
test -z "$(ls -A old-maps)"

# What a killed run left is refused as an input, even as standard input, and is otherwise removed.
mkdir killed
"$PROGRAM" pack slow killed/o.obj &
until test -n "$(ls -A killed)"; do
  kill -0 $!
  sleep 0.05
done
kill -KILL $!
wait $! || true
left=killed/$(ls -A killed)
cat l.obj > "$left"
expect_exit 2 "$PROGRAM" collect "$left" roots killed/o.obj 2> err
grep -q rename err
expect_exit 2 "$PROGRAM" collect /dev/stdin roots killed/o.obj < "$left" 2> err
grep -q rename err
"$PROGRAM" collect "$left" roots killed/rescued.obj > /dev/null 2> err
test "$(wc -l < err)" = 1
cmp l.obj "$left"
"$PROGRAM" collect l.obj roots killed/o.obj > /dev/null
test ! -e "$left"

# What's printed can't go to a file that the command reads or saves, but may go to any other.
cp l.obj db.obj
expect_exit 2 "$PROGRAM" collect db.obj roots new.obj >> db.obj
expect_exit 2 "$PROGRAM" dump /dev/stdin < db.obj >> db.obj
cmp l.obj db.obj
expect_exit 2 "$PROGRAM" translate both.map few-roots >> few-roots
test "$(cat few-roots)" = 3
expect_exit 2 "$PROGRAM" collect db.obj roots new.obj --map m > m
test ! -s m
test ! -e new.obj
"$PROGRAM" translate both.map /dev/null > /dev/null
"$PROGRAM" dump db.obj > m 2>> db.obj
cmp l.txt m
{ rm m; "$PROGRAM" dump db.obj; } > m

# Files that are made private during a run stay private.
chmod 644 today/o.obj today/o.map
start today/o.obj collect l.obj slow today/o.obj --map today/o.map
chmod 600 today/o.obj today/o.map
finish 3
expect_pair today one
test "$(stat -c %a today/o.obj) $(stat -c %a today/o.map)" = '600 600'

chmod 644 db.obj
start db.obj pack slow db.obj
chmod 600 db.obj
finish 1:
test "$(stat -c %a db.obj)" = 600
