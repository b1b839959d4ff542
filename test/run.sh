#!/bin/sh
# Tries each command of the built program, $PROGRAM. It runs in an empty folder.
set -eu

"$PROGRAM" init spam
"$PROGRAM" status spam | grep -qx 'events 0'
