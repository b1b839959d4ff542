# What kill.sh and bad_lines.sh share. It has no #! line, so it isn't run as a test.

# Prints this many events, each with ten features that depend a little on its label.
generate_events() {
  awk -v count="$1" 'BEGIN {
    for (i = 0; i < count; i++) {
      line = label = rand() < 0.5
      for (j = 0; j < 10; j++) line = line " w" int(rand() * 5000 + label * 500) "=" rand()
      print line
    }
  }'
}

# Prints all that can be seen of a model.
report() { "$PROGRAM" status "$1"; "$PROGRAM" weights "$1"; }

# Runs train with the arguments after the first, and kills it after that many seconds, unless it has
# finished by then.
train_for() {
  seconds=$1
  shift
  "$PROGRAM" train "$@" &
  sleep "$seconds"
  kill -9 $! 2> /dev/null || true
  code=0
  wait $! || code=$?
  if [ $code -eq 137 ]; then kills=$((kills + 1)); else [ $code -eq 0 ]; fi
}

# Calls the function that's named first with each of the delays after it. That function has to call
# train_for, and at least one of those runs has to be killed.
kill_rounds() {
  round=$1
  shift
  kills=0
  for delay in "$@"; do "$round" "$delay"; done
  [ $kills -gt 0 ]
}
