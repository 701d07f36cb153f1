#!/bin/sh
# Runs `collect --map` and `translate` on real files and pipes, and then on ten million ids.
set -eu
. "$(dirname "$0")/helpers.sh"

cat > library.txt <<'END'
10: 30 40 | Aspirin after stroke
20: | Abandoned author list
30: | Okafor N, Lindqvist E
40: 10 | Citations
50: 50 20 | Abandoned abstract
END
"$PROGRAM" pack library.txt library.obj
echo 10 > roots.txt

# A link is followed and stays, both when its file is new and when it's replaced.
mkdir elsewhere
ln -s elsewhere/saved.map clean.map
for run in new replaced; do
  "$PROGRAM" collect library.obj roots.txt clean.obj --map clean.map > /dev/null
  test -L clean.map
  printf 'records kept: 3 of 5\n10 1\n20 0\n30 2\n40 3\n50 0\n' | cmp - elsewhere/saved.map
done

# README.md's way to update a column.
printf 'aspirin\t10\ttitle\nabandoned\t20\tauthors\nokafor\t30\tauthors\n' > index.tsv
cut -f2 index.tsv > old-ids
"$PROGRAM" translate clean.map old-ids > new-ids &&
  test "$(wc -l < old-ids)" = "$(wc -l < new-ids)" &&
  awk -F'\t' -v OFS='\t' '{ getline $2 < "new-ids"; print }' index.tsv > new-index.tsv
printf 'aspirin\t1\ttitle\nabandoned\t0\tauthors\nokafor\t2\tauthors\n' | cmp - new-index.tsv

# One translation is piped into the next.
echo 2 > roots.txt
"$PROGRAM" collect clean.obj roots.txt next.obj --map next.map > /dev/null
answers=$("$PROGRAM" translate clean.map old-ids | "$PROGRAM" translate next.map /dev/stdin)
test "$(echo $answers)" = '0 0 1'

# Both inputs are pipes, which one program fills in turn.
mkfifo map-pipe ids-pipe
timeout 60 sh -c 'cat clean.map > map-pipe; cat old-ids > ids-pipe' &
timeout 60 "$PROGRAM" translate map-pipe ids-pipe | cmp - new-ids
wait

# A pipe may deliver a line in pieces.
{ head -c 24 clean.map; sleep 0.3; tail -c +25 clean.map; } |
  "$PROGRAM" translate /dev/stdin old-ids | cmp - new-ids

# A map whose writer died, and a report of missing ids that's lost, are failures.
head -n 5 clean.map | expect_exit 2 "$PROGRAM" translate /dev/stdin old-ids > out 2> err
test ! -s out
grep -q '/dev/stdin.*cut short' err
echo 99 | expect_exit 2 "$PROGRAM" translate clean.map /dev/stdin > out 2> /dev/full

# Record k has the id k * 10^9 + 7, and is kept if k is even. The ids ask for each record once, in
# no order, and for a missing one after each millionth.
awk 'BEGIN {
  count = 10000000
  print "records kept: 5000000 of 10000000" > "large.map"
  for (i = 1; i <= count; i++) {
    printf "%d000000007 %d\n", i, i % 2 ? 0 : i / 2 > "large.map"
    k = i * 3141593 % count + 1
    printf "%d000000007\n", k > "large.ids"
    printf "%d\n", k % 2 ? 0 : k / 2 > "expected.out"
    if (i % 1000000 == 0) {
      printf "%d000000008\n", k > "large.ids"
      print 0 > "expected.out"
      printf "missing record %d000000008\n", k > "expected.err"
    }
  }
}'

mkdir scratch
for run in 128K:1 1G:8; do
  export STET_CORES=${run#*:}
  cat large.ids | expect_exit 1 timeout 60 "$PROGRAM" translate large.map /dev/stdin \
    --memory ${run%:*} --scratch scratch > out 2> err
  cmp expected.out out
  cmp expected.err err
done

test -z "$(ls -A scratch)"
