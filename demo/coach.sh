#!/bin/sh
# Has the mailer write to one member each morning for thirty days.
set -eu
pretend sleep 9h
for day in $(seq 30); do
  [ "$day" = 1 ] || pretend sleep 1d
  pretend send mailer "$1, day $day: breathe for $((day + 2)) minutes"
done
