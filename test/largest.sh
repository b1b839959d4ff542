#!/bin/sh
# Runs each command on the largest table, with an event that has a million features. Any arguments
# are for init.
set -eu

awk 'BEGIN { for (i = 0; i < 1000000; i++) printf " f%d=1e20", i; print "" }' > features
{ printf 1; cat features; printf '?'; cat features; } > input

"$PROGRAM" init model --slots 67108864 --rate 1000 "$@"
answer=$("$PROGRAM" train model input --after 0)
[ "$answer" = 1 ]
"$PROGRAM" status model > status
grep -qx 'events 1' status
grep -qx 'loss 0.693147' status
[ "$("$PROGRAM" score model features)" = 1 ]

# About 7,400 of the names should share a slot with an earlier one.
used=$("$PROGRAM" weights model | wc -l)
[ "$used" -gt 992000 ]
[ "$used" -lt 993200 ]
