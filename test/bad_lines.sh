#!/bin/sh
# Trains on a file that has bad lines, with and without kills, and compares that with a clean file.
set -eu

awk 'BEGIN {
  for (i = 0; i < 150000; i++) {
    line = label = rand() < 0.5
    for (j = 0; j < 10; j++) line = line " w" int(rand() * 5000 + label * 500) "=" rand()
    if (i % 10 == 0) print line " price=NULL"
    if (i % 1000 == 0) print "? w1=1\n? price=NULL"
    print line
  }
  print "1 price=NULL"
}' > dirty
grep -v NULL dirty > clean
bad=$(grep -c NULL dirty)

report() { "$PROGRAM" status "$1"; "$PROGRAM" weights "$1"; }

for kind in --decay=1000 --adaptive; do
  rm -rf killed whole tidy
  for model in killed whole tidy; do "$PROGRAM" init $model --slots 4096 $kind; done

  "$PROGRAM" train tidy clean > scores
  "$PROGRAM" train whole dirty --skip-bad > answers 2> messages
  [ "$(grep -c '"price=NULL"' messages)" -eq "$bad" ]
  awk '{ print; print "none" }' scores | cmp - answers
  report whole > whole.txt
  report tidy | sed "s/^bad-lines 0$/bad-lines $bad/" | cmp - whole.txt

  kills=0
  for delay in 0.01 0.03 0.06 0.1 0.15 0.2 0.25 0.3; do
    "$PROGRAM" train killed dirty --skip-bad --after 0 --snapshot-bytes 1 > /dev/null 2>&1 &
    sleep $delay
    kill -9 $! 2> /dev/null || true
    code=0
    wait $! || code=$?
    if [ $code -eq 137 ]; then kills=$((kills + 1)); else [ $code -eq 0 ]; fi
  done
  [ $kills -gt 0 ]

  for _ in 1 2; do
    "$PROGRAM" train killed dirty --skip-bad --after 0 > /dev/null 2>&1
    report killed | cmp - whole.txt
  done
done
