#!/bin/sh
# Starts a coach for each member whose name it's sent.
set -eu
while message=$(pretend receive); do
  member=${message#* }
  [ "$member" != quit ] || break

  pretend announce "coach-$member"
  pretend run "coach-$member" "$(dirname "$0")/coach.sh" "$member" &
  pretend watch "coach-$member" $!
done
