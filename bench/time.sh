#!/bin/sh
# Times a collector at each allowance, in a folder that make_load has filled: time.sh PROGRAM
for memory in 128K 4M 64M; do
  rm -f copy
  /usr/bin/time -q -f "$memory: %e s (%U user, %S system), peak %M KB" \
    "$1" collect objects roots copy --memory $memory --rounds > report
  cksum copy report | tr '\n' ' '
  echo
done
