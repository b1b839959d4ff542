#!/bin/sh
# Moves a model's files with the real mv, cp and rm while the built trainer has them open.
set -eu

feed() { yes '1 a=1' | head -n "$1"; }
mkfifo input answers

# Runs a command once train has saved its 200th event, and then gives train 200 more. By then,
# model.1 is the spare, and bk/model.1 has the first 100 events.
train_around() {
  rm -rf m bk away
  "$PROGRAM" init m --slots 8
  feed 100 | "$PROGRAM" train m --snapshot-bytes 1
  cp -r m bk
  "$PROGRAM" train m --snapshot-bytes 1 < input > answers 2> err &
  exec 3> input 4< answers
  { feed 100; echo '?'; } > lines
  cat lines >&3
  read -r _ <&4
  [ "$(wc -c < m/model.1)" -eq 64 ]
  eval "$1"
  feed 200 >&3
  exec 3>&- 4<&-
  code=0
  wait $! || code=$?
}

for move in 'cp -b bk/model.1 m/' 'cp bk/model.1 m/' 'mv m/model.1 away' 'rm m/model.1' \
  'mv m/model.1 away; ln -s ../away m/model.1'; do
  train_around "$move"
  [ $code -eq 3 ]
  grep -q 'model.1 or its folder was renamed, removed or replaced' err
  rm -f m/model.1
  : > m/model.1
  "$PROGRAM" status m | grep -qx 'events 200'
done

# These leave both files where they are.
train_around 'touch m/model.0 m/model.1; chmod 640 m/model.1; ln m/model.1 away'
[ $code -eq 0 ]
"$PROGRAM" status m | grep -qx 'events 400'
