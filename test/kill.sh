#!/bin/sh
# Kills the built trainer again and again, and compares what's left with runs that weren't killed.
set -eu

total=300000
awk -v total=$total 'BEGIN {
  for (i = 0; i < total; i++) {
    line = label = rand() < 0.5
    for (j = 0; j < 10; j++) line = line " w" int(rand() * 5000 + label * 500) "=" rand()
    print line
  }
}' > events

count_of() { "$PROGRAM" status "$1" | sed -n 's/^events //p'; }

report() { "$PROGRAM" status "$1"; "$PROGRAM" weights "$1"; }

# Brings the model that's never killed up to the other's count, and compares what they print.
compare() {
  head -n "$(count_of killed)" events | "$PROGRAM" train steady --after 0
  report killed > killed.txt
  report steady > steady.txt
  cmp killed.txt steady.txt
}

for kind in --decay=1000 --adaptive; do
  rm -rf killed steady whole
  for model in killed steady whole; do "$PROGRAM" init $model --slots 4096 $kind; done

  kills=0
  for delay in 0.01 0.02 0.03 0.04 0.05 0.06 0.07 0.08 0.09 0.1; do
    known=$(count_of killed)
    tail -n +$((known + 1)) events > rest
    "$PROGRAM" train killed rest --after "$known" --snapshot-bytes 1 &
    sleep $delay
    kill -9 $! 2> /dev/null || true
    code=0
    wait $! || code=$?
    if [ $code -eq 137 ]; then kills=$((kills + 1)); else [ $code -eq 0 ]; fi
    compare
  done
  [ $kills -gt 0 ]

  # In the end, the weights and losses are those of a single run over the whole file.
  "$PROGRAM" train killed events --after 0
  [ "$(count_of killed)" -eq $total ]
  compare
  "$PROGRAM" train whole events
  report whole | cmp - killed.txt
done
