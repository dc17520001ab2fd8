#!/bin/sh
# Starts a coach for each member whose name it's sent. Told to quit, it lets them all finish first.
set -eu
coaches=
while message=$(pretend receive); do
  member=${message#* }
  [ "$member" != quit ] || break

  pretend spawn "coach-$member" "$(dirname "$0")/coach.sh" "$member"
  coaches="$coaches coach-$member"
done

for coach in $coaches; do
  pretend wait "$coach" > /dev/null
done
