#!/bin/sh
# Kills the built trainer again and again, and compares what's left with runs that weren't killed.
set -eu
. "$(dirname "$0")/helpers.sh"

total=300000
generate_events $total > events

count_of() { "$PROGRAM" status "$1" | sed -n 's/^events //p'; }

# Brings the model that's never killed up to the other's count, and compares what they print.
compare() {
  head -n "$(count_of killed)" events | "$PROGRAM" train steady --after 0
  report killed > killed.txt
  report steady > steady.txt
  cmp killed.txt steady.txt
}

train_on_the_rest() {
  known=$(count_of killed)
  tail -n +$((known + 1)) events > rest
  train_for "$1" killed rest --after "$known" --snapshot-bytes 1
  compare
}

for kind in --decay=1000 --adaptive; do
  rm -rf killed steady whole
  for model in killed steady whole; do "$PROGRAM" init $model --slots 4096 $kind; done

  kill_rounds train_on_the_rest 0.01 0.02 0.03 0.04 0.05 0.06 0.07 0.08 0.09 0.1

  # In the end, the weights and losses are those of a single run over the whole file.
  "$PROGRAM" train killed events --after 0
  [ "$(count_of killed)" -eq $total ]
  compare
  "$PROGRAM" train whole events
  report whole | cmp - killed.txt
done
