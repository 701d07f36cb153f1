#!/bin/sh
# Tests the output and exit codes of the built program, $PROGRAM. It runs in an empty folder.
set -eu
. "$(dirname "$0")/helpers.sh"

expect_text() {
  grep -qF -- "$2" "$1" || { echo "expected '$2' in $1, but got: $(cat "$1")"; exit 1; }
}

cat > library.txt <<'END'
10: 30 40 | Aspirin after stroke
20: | Abandoned author list
30: | Okafor N, Lindqvist E
40: 10 99 | Citations
50: 50 20 | Abandoned abstract
END
expect_exit 0 "$PROGRAM" pack library.txt library.obj
expect_exit 0 "$PROGRAM" dump library.obj > out
diff library.txt out

echo 10 > roots.txt
expect_exit 1 "$PROGRAM" collect library.obj roots.txt clean.obj --memory 128K --rounds > out 2> err
expect_text err 'scratch blocks: '
diff - out <<'END'
round 1: 1 new record; costs: seek 33, sweep 33; seek read 1 block
round 2: 2 new records; costs: seek 33, sweep 33; seek read 1 block
missing record 99: referred to by record 40 (now 3)
records kept: 3 of 5
missing references: 1
rounds: 2
blocks read: 4 (survey 1, marking 2, copy 1)
END
expect_exit 0 "$PROGRAM" dump clean.obj > out
diff - out <<'END'
root 1
1: 2 3 | Aspirin after stroke
2: | Okafor N, Lindqvist E
3: 1 0 | Citations
END

# A failed export of the roots leaves the last copy, and nothing beside it.
cp clean.obj last.obj
names=$(ls -A)
false | expect_exit 2 "$PROGRAM" collect library.obj /dev/stdin clean.obj --rounds > out 2> err
expect_text err --allow-empty
test ! -s out
cmp last.obj clean.obj
test "$(ls -A)" = "$names"

expect_exit 2 "$PROGRAM" pack missing other.obj 2> err
expect_text err 'no such file or folder'

expect_exit 0 "$PROGRAM" --help > out
expect_text out usage

# A link is followed and stays, and what can't be replaced is refused.
mkdir elsewhere
ln -s elsewhere/copy.obj link.obj
expect_exit 1 "$PROGRAM" collect library.obj roots.txt link.obj
test -L link.obj
cmp clean.obj elsewhere/copy.obj
expect_exit 2 "$PROGRAM" collect library.obj roots.txt elsewhere 2> err
expect_text err "it's a folder"
expect_exit 2 "$PROGRAM" collect library.obj roots.txt /dev/null 2> err
expect_text err "it's a pipe or a device"
expect_exit 2 "$PROGRAM" pack library.txt /dev/stdout > out 2> err
expect_text err "/dev/stdout (it's a pipe or a device)"

# The umask, the object file's mode, and the mode of a new copy, which an old one doesn't take.
ln -s library.obj to-library.obj
chmod 664 clean.obj
while read -r mask objects expected; do
  umask "$mask"
  chmod "$objects" library.obj
  rm -f new.obj
  expect_exit 1 "$PROGRAM" collect to-library.obj roots.txt new.obj
  expect_exit 1 "$PROGRAM" collect library.obj roots.txt clean.obj
  modes="$(stat -c %a new.obj) $(stat -c %a clean.obj)"
  test "$modes" = "$expected 664" || { echo "$objects under umask $mask gave $modes"; exit 1; }
done <<'END'
022 600 600
022 640 640
022 444 644
022 400 600
022 777 644
077 644 600
END

# The listing's mode doesn't matter to `pack`.
umask 022
chmod 600 library.txt
expect_exit 0 "$PROGRAM" pack library.txt packed.obj
test "$(stat -c %a packed.obj)" = 644
