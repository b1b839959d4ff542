#!/bin/sh
# Trains on a file that has bad lines, with and without kills, and compares that with a clean file.
set -eu
. "$(dirname "$0")/helpers.sh"

generate_events 150000 | awk '
  NR % 10 == 1 { print $0 " price=NULL" }
  NR % 1000 == 1 { print "? w1=1\n? price=NULL" }
  { print }
  END { print "1 price=NULL" }
' > dirty
grep -v NULL dirty > clean
bad=$(grep -c NULL dirty)

train_from_the_start() {
  train_for "$1" killed dirty --skip-bad --after 0 --snapshot-bytes 1 > /dev/null 2>&1
}

for kind in --decay=1000 --adaptive; do
  rm -rf killed whole tidy
  for model in killed whole tidy; do "$PROGRAM" init $model --slots 4096 $kind; done

  "$PROGRAM" train tidy clean > scores
  "$PROGRAM" train whole dirty --skip-bad > answers 2> messages
  [ "$(grep -c '"price=NULL"' messages)" -eq "$bad" ]
  awk '{ print; print "none" }' scores | cmp - answers
  report whole > whole.txt
  report tidy | sed "s/^bad-lines 0$/bad-lines $bad/" | cmp - whole.txt

  kill_rounds train_from_the_start 0.01 0.03 0.06 0.1 0.15 0.2 0.25 0.3

  for _ in 1 2; do
    "$PROGRAM" train killed dirty --skip-bad --after 0 > /dev/null 2>&1
    report killed | cmp - whole.txt
  done
done
