#!/bin/sh
# Prints each message that it's sent, with the time.
set -eu
while message=$(pretend receive); do
  text=${message#* }
  [ "$text" != quit ] || break
  echo "$(pretend now) $text"
done
