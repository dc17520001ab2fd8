#!/bin/sh
# Runs shell scripts as participants of the built daemon, $PROGRAM, in an empty folder.
set -eu
export PRETEND_CLOCK="$PWD/clock.sock"
unset PRETEND_NAME
ln -s "$PROGRAM" pretend
PATH="$PWD:$PATH"

expect() {
  [ "$1" = "$2" ] || { echo "expected '$2', but got '$1'"; exit 1; }
}

exit_code() {
  "$@" 2> err && echo 0 || echo $?
}

pretend serve --start 2027-01-01 > /dev/null &
daemon=$!
sleeper=
trap 'kill $daemon $sleeper' EXIT

# The program gets its arguments, input and other descriptors, and its exit code is passed on.
expect "$(echo in | pretend run a -- sh -c 'cat; echo "$PRETEND_NAME" "$@" >&3' sh --x 'y z' 3>&1)" \
  "in
a --x y z"
expect "$(exit_code pretend run b sh -c 'exit 7')" 7
expect "$(exit_code pretend run c ./missing)" 127
expect "$(exit_code pretend run d)" 2

# A message that can't be carried exactly is refused.
expect "$(exit_code pretend run m pretend send m "$(printf 'caf\351')")" 2
expect "$(exit_code pretend run m pretend send m "$(printf 'one\nleave')")" 2

# A name is free again as soon as its program has ended.
for _ in $(seq 100); do pretend run again true; done

# A busy program holds the clock, under its own pid, until it's killed.
pretend announce busy
pretend run busy sleep 100 &
sleeper=$!
pretend announce waiter
pretend run waiter sh -c 'pretend sleep 1d; pretend now' > woke &
waiter=$!
until pretend status | grep -q "busy: busy for .*, pid $sleeper"; do sleep 0.01; done
expect "$(exit_code pretend settle --timeout 300ms)" 3
expect "$(pretend now)" 2027-01-01T00:00:00.000Z
kill -KILL "$sleeper"
sleeper=
wait "$waiter"
expect "$(cat woke)" 2027-01-02T00:00:00.000Z

# A script whose sleep is killed is busy again, and can sleep once more.
pretend stop
expect "$(pretend run e sh -c 'timeout 0.3 pretend sleep 1d; pretend resume; pretend sleep 1h; pretend now')" \
  2027-01-02T01:00:00.000Z

# A script with no #! line isn't handed to a shell.
echo 'echo hi' > plain
chmod +x plain
expect "$(exit_code pretend run a ./plain)" 126
expect "$(pretend wait a)" left
expect "$(exit_code pretend spawn b ./plain)" 0
expect "$(exit_code pretend wait b)" "exited 126
4"

# A receive that can't print exits with 101, and its message is used up.
script='pretend send a hi; pretend receive > /dev/full; echo $?; pretend receive 0s; echo $?'
expect "$(pretend run a sh -c "$script" 2> err)" "101
3"

# Commands that speak for nobody work even with the name of a program that has gone.
holder=$(pretend run a printenv PRETEND_AS)
pretend announce k
export PRETEND_NAME=a PRETEND_AS="$holder"
for command in status stop resume "watch k $$" "lost k" "run b true"; do
  pretend $command > /dev/null
done
expect "$(exit_code pretend spawn c true)" 1
