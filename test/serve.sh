#!/bin/sh
# Starts and stops the built daemon, $PROGRAM, in an empty folder.
set -eu
export PRETEND_CLOCK="$PWD/clock.sock"

start_daemon() {
  rm -f ready
  mkfifo ready
  "$PROGRAM" serve > ready &
  daemon=$!
  read -r _ < ready
}

start_daemon
trap 'kill "$daemon" 2> /dev/null || true' EXIT

# Only its own user can connect.
stat -c %A clock.sock | grep -q '^s...------$'

# A second daemon doesn't take the socket from the first.
code=0
timeout 20 "$PROGRAM" serve 2> err || code=$?
test "$code" = 1

# The socket that a killed daemon leaves behind doesn't stop the next one.
kill -KILL "$daemon"
wait "$daemon" || true
start_daemon

kill "$daemon"
wait "$daemon"
