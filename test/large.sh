#!/bin/sh
# Collects a file over a thousand times the size of the least allowance, and compares the copy with
# one that's worked out by formula.
set -e
. "$(dirname "$0")/helpers.sh"

# Live record k has the id 10k, and is followed by a dead one that refers to it. The live ones make
# a binary tree with scattered cross-references, and each 100,000th refers to a missing record.
listing() {
  awk -v is_copy="$1" -v keeps_missing="${2:-0}" 'BEGIN {
    live = 500000
    step = is_copy ? 1 : 10
    abstract = sprintf("%0200d", 0)
    if (is_copy) print "root 1"
    for (k = 1; k <= live; k++) {
      line = k * step ":"
      for (child = 2 * k; child <= 2 * k + 1 && child <= live; child++) line = line " " child * step
      line = line " " (k * 7919 % live + 1) * step
      if (k % 100000 == 0) line = line " " (is_copy && !keeps_missing ? 0 : k * 10 + 1)
      print line " | paper " k
      if (!is_copy) print k * step + 5 ": " k * step " | " abstract
    }
  }'
}

listing 0 | "$PROGRAM" pack /dev/stdin objects
listing 1 | "$PROGRAM" pack /dev/stdin expected
listing 1 1 | "$PROGRAM" pack /dev/stdin expected.kept
echo 10 > roots
mkdir scratch
awk 'BEGIN {
  print "records kept: 500000 of 1000000"
  for (k = 1; k <= 500000; k++) print k * 10, k "\n" k * 10 + 5, 0
}' > expected.map

# At 1500K one core has no room for a table of new ids, but enough to renumber in slices.
for run in 128K:4 1500K:1 3M:3 1G:8; do
  memory=${run%:*}
  export STET_CORES=${run#*:}
  expect_exit 1 "$PROGRAM" collect objects roots copy --memory $memory \
    --scratch scratch --rounds > report.$memory
  cmp expected copy
  cmp report.128K report.$memory

  expect_exit 1 "$PROGRAM" collect objects roots mapped --memory $memory \
    --scratch scratch --rounds --map map > report.mapped
  cmp expected mapped
  cmp report.128K report.mapped
  cmp expected.map map

  expect_exit 1 "$PROGRAM" collect objects roots kept --memory $memory \
    --scratch scratch --rounds --keep-missing > report.kept
  cmp expected.kept kept
  cmp report.128K report.kept
done

grep -qx 'records kept: 500000 of 1000000' report.128K
grep -qx 'missing references: 5' report.128K
grep -qx 'missing record 3000001: referred to by record 3000000 (now 300000)' report.128K
grep -q '; seek read' report.128K
grep -q '; sweep read' report.128K
test -z "$(ls -A scratch)"
