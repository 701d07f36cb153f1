#!/bin/sh
# Compares the report's count of blocks with the reads that the system sees on the object file, when
# the cores are real threads.
set -e

if ! strace -o /dev/null true; then
  echo "strace can't run here" > "$SKIP_FILE"
  exit 0
fi

# The first rounds want a few scattered records, and the later ones want many.
awk 'BEGIN {
  count = 100000
  for (k = 1; k <= count; k++) {
    printf "%d: %d %d | %0" (k * 37 % 300 + 1) "d\n", k, k * 7919 % count + 1, k * 2 % count + 1, 0
  }
}' | "$PROGRAM" pack /dev/stdin objects
echo 1 > roots

for run in 128K:4 300K:8 4M:1 4M:5 64M:8; do
  rm -f trace.*
  STET_CORES=${run#*:} strace -ff -y -s 0 -o trace -P "$(pwd -P)/objects" \
    "$PROGRAM" collect objects roots copy --memory ${run%:*} --scratch . --rounds > report

  # Every read is a preadv2 that begins at the edge of a block.
  if grep -qE '^(read|readv|pread64|preadv|mmap|sendfile|copy_file_range)\(' trace.*; then exit 1; fi
  seen=$(cat trace.* | awk '/^preadv2\(/ {
    if (($(NF - 3) + 0) % 4096 != 0) exit 1
    blocks += int(($NF + 4095) / 4096)
  } END { print blocks }')

  grep -q "^blocks read: $seen " report || { echo "$run read $seen blocks"; cat report; exit 1; }
  grep -q '; seek read' report
  grep -q '; sweep read' report
  test ${run#*:} = 1 || test "$(grep -l '^preadv2' trace.* | wc -l)" -gt 1
done
