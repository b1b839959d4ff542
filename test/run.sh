#!/bin/sh
# Runs README.md's first example, and damages its log, with the built program, $PROGRAM.
set -eu

"$PROGRAM" init spam --adaptive
printf '1 free=2 winner=1\n0 meeting=1 agenda=1\n' | "$PROGRAM" train spam 2> err
echo 'learned 2 events, 2 in all' | diff - err

printf 'free=1 winner=1\nmeeting=1\n' | "$PROGRAM" score spam > scores
printf '0.5175483461982147\n0.48940766646722317\n' | diff - scores
"$PROGRAM" status spam | grep -qx 'events 2'
[ "$("$PROGRAM" weights spam | wc -l)" -eq 5 ]

# A damaged snapshot is reported, and is neither used nor written over. The record that init wrote
# is over 4 MiB, so train has taken a snapshot, which is in model.1.
printf X | dd of=spam/model.1 bs=1 seek=100000 conv=notrunc 2> /dev/null
cp spam/model.1 damaged
for command in score train init; do
  code=0
  "$PROGRAM" $command spam < /dev/null 2> err || code=$?
  [ $code -eq 3 ]
  grep -q damaged err
done
cmp damaged spam/model.1
